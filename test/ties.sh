#!/bin/sh
# Times the search on a large network in which an institution has nothing to spare.
set -eu

# Adds these institutions and debts to 10,000 banks, and searches with the rest as options. That
# takes a second or two, and minutes if it has to try every shock.
search() {
  awk -v first=1 -v fall=20 -v own=H -v banks="$1" -v debts="$2" -f "$(dirname "$0")/banks.awk" \
    > banks.json
  shift 2
  timeout 20 "$PROGRAM" banks.json --step 0.01 "$@" > out || { echo "no report in time"; exit 1; }
}

bank() { printf '{"name": "%s", "cash": %s, "holdings": %s},' "$@"; }
owes() { printf '{"debtor": "%s", "creditor": "%s", "amount": %s},' "$@"; }
owes_outside() { printf '{"debtor": "%s", "amount": %s, "percent_due": %s},' "$@"; }

# A pays a half, and then a third, which no decimal holds.
for owed in 100 150; do
  search "$(bank H 50 0; bank A 50 0)" "$(owes A H $owed; owes_outside H 100 100)"
  grep -qx 'none, even at 100%' out

  # Our bank has 800 to spare, unless Z fails and sells.
  search "$(bank H 0 100; bank A 50 0; bank Z 0 1000000)" \
    "$(owes A Z $owed; owes_outside Z 100000050 0; owes_outside H 9200 0)" --hit H
  grep -qx 'none, even at 100%' out
done
