#!/bin/sh
# Runs a large network through the built program, with and without loan books.
set -eu

# 10,000 institutions owe 20 others each. The committee's bank has no debts, so no shock is fatal.
awk 'BEGIN {
  n = 10000
  printf "{\"own_bank\": \"safe\", \"asset\": {\"price\": 100, \"fall_if_all_sold\": 20},"
  printf "\"institutions\": [{\"name\": \"safe\"}"
  for (i = 0; i < n; i++) printf ",{\"name\": \"b%d\", \"cash\": %d, \"holdings\": 100}", i, i * 37 % 3000
  printf "], \"debts\": ["
  for (i = 0; i < n; i++) {
    printf "%s{\"debtor\": \"b%d\", \"amount\": 6000}", i ? "," : "", i
    for (k = 1; k <= 20; k++) {
      printf ",{\"debtor\": \"b%d\", \"creditor\": \"b%d\", \"amount\": %d, \"rank\": 2}", \
        i, (i + k * k * 13) % n, 1 + i * k * 7 % 499
    }
  }
  print "]}"
}' > large.json
"$PROGRAM" large.json --shock 40 --step 0.01 > out
grep -qx 'none, even at 100%' out

# The institutions that are listed as failures, once each, are the ones with a shortfall.
awk '$3 == "direct" || $3 == "contagion" { print $2 }' out | sort > failed
awk '/^Shortfalls/, /^$/ { if ($1 ~ /^b/ && $4 != "0.00") print $1 }' out | sort > short
[ "$(wc -l < failed)" -gt 1000 ]
diff failed short

# A floor saves some of them, and brings down nobody else.
"$PROGRAM" large.json --shock 40 --floor 55 --step 100 > out
grep -qx 'Asset price: 100 before, 60 after the shock, 55 at equilibrium' out
awk '$3 == "direct" || $3 == "contagion" { print $2 }' out | sort > still_failed
[ -n "$(comm -23 failed still_failed)" ]
[ -z "$(comm -13 failed still_failed)" ]

# With loan books, and nothing due, the same institutions sell nothing until there's a run.
sed 's/"holdings": 100/&, "loan_book": 11000/g; s/"amount": 6000/"amount": 12000, "percent_due": 0/g
  s/"rank": 2/&, "percent_due": 0/g' large.json > ordinary.json
"$PROGRAM" ordinary.json > out
grep -qx 'Asset price: 100 before, 100 after the shock, 100 at equilibrium' out

# Those that fail in a run are the ones whose capital ends up negative.
"$PROGRAM" ordinary.json --shock 95 --run 60 --step 0.01 > out
awk '$3 == "direct" || $3 == "contagion" { print $2 }' out | sort > failed
awk '/^Capital and funding/, /^$/ { if ($3 ~ /^-/) print $1 }' out | sort > short
[ "$(wc -l < failed)" -gt 1000 ]
diff failed short
