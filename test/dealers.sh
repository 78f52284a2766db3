#!/bin/sh
# Times a network in which everyone fails, and next to nothing is owed outside.
set -eu
. "$(dirname "$0")/helpers.sh"

# Ten dealers, who are listed first, lend to and borrow from each other and 990 small lenders.
# Nobody has more than a cent of capital, so the 100.00 that's owed outside brings down them all.
awk 'function trade(one, other, amount) {
  printf ",{\"debtor\": \"b%d\", \"creditor\": \"b%d\", \"amount\": %d}", one, other, amount
  printf ",{\"debtor\": \"b%d\", \"creditor\": \"b%d\", \"amount\": %d}", other, one, amount
}
BEGIN {
  n = 1000
  printf "{\"own_bank\": \"b999\", \"asset\": {\"price\": 0, \"fall_if_all_sold\": 0},"
  printf "\"institutions\": ["
  for (i = 0; i < n; i++) printf "%s{\"name\": \"b%d\", \"cash\": 0.01}", i ? "," : "", i
  printf "], \"debts\": [{\"debtor\": \"b0\", \"amount\": 100}"
  for (i = 0; i < 10; i++) for (k = 0; k < i; k++) trade(i, k, 50000)
  for (i = 10; i < n; i++) {
    trade(i, i % 10, 100 + i * 37 % 900)
    trade(i, int(i / 10) % 10, 100 + i * 53 % 900)
  }
  print "]}"
}' > dealers.json
report_within 60 dealers.json
grep -qx 'Failures: 1000 of 1000 (1 direct, 999 by contagion)' out
grep -q '^b0  *(outside)  *1  *100.00  *10.00  *10.00%$' out
