# What the scripts that time the program share. It has no #! line, so it isn't run as a test.

# Writes banks.json. The arguments are the -v settings that banks.awk lists.
draw_banks() { awk "$@" -f "$(dirname "$0")/banks.awk" > banks.json; }

# Runs the program on the remaining arguments, and saves its report in the file out. The limit is in
# seconds, and should leave room for a slow machine.
report_within() {
  limit=$1
  shift
  timeout "$limit" "$PROGRAM" "$@" > out || { echo "no report within $limit s for: $*"; exit 1; }
}
