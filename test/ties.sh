#!/bin/sh
# Times the search on a large network in which an institution has nothing to spare.
set -eu
. "$(dirname "$0")/helpers.sh"

# Adds these institutions and debts to 10,000 banks, and searches with the rest as options. That
# takes a second or two, and minutes if it has to try every shock.
search() {
  draw_banks -v first=1 -v fall=20 -v own=H -v banks="$1" -v debts="$2"
  shift 2
  report_within 20 banks.json --step 0.01 "$@"
}

bank() { printf '{"name": "%s", "cash": %s, "holdings": %s},' "$@"; }
owes() { printf '{"debtor": "%s", "creditor": "%s", "amount": %s},' "$@"; }
owes_outside() { printf '{"debtor": "%s", "amount": %s, "percent_due": %s},' "$@"; }

# A pays a half, and then a third, which no decimal holds.
for owed in 100 150; do
  search "$(bank H 50 0; bank A 50 0)" "$(owes A H $owed; owes_outside H 100 100)"
  grep -qx 'none, even at 100%' out

  # Our bank has 800 to spare, unless Z fails and sells.
  search "$(bank H 0 100; bank A 50 0; bank Z 0 1000000)" \
    "$(owes A Z $owed; owes_outside Z 100000050 0; owes_outside H 9200 0)" --hit H
  grep -qx 'none, even at 100%' out
done
