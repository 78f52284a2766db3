#!/bin/sh
# Runs a large network, and the largest amounts, through the built program.
set -eu

# 10,000 institutions owe 20 others each. The committee's bank has no debts, so no shock is fatal.
awk 'BEGIN {
  n = 10000
  printf "{\"own_bank\": \"safe\", \"asset\": {\"price\": 100, \"fall_if_all_sold\": 20},"
  printf "\"institutions\": [{\"name\": \"safe\"}"
  for (i = 0; i < n; i++) printf ",{\"name\": \"b%d\", \"cash\": %d, \"holdings\": 100}", i, i * 37 % 3000
  printf "], \"debts\": ["
  for (i = 0; i < n; i++) {
    printf "%s{\"debtor\": \"b%d\", \"amount\": 6000}", i ? "," : "", i
    for (k = 1; k <= 20; k++) {
      printf ",{\"debtor\": \"b%d\", \"creditor\": \"b%d\", \"amount\": %d, \"rank\": 2}", \
        i, (i + k * k * 13) % n, 1 + i * k * 7 % 499
    }
  }
  print "]}"
}' > large.json
"$PROGRAM" large.json --shock 40 --step 0.01 > out
grep -qx 'none, even at 100%' out

# The institutions that are listed as failures, once each, are the ones with a shortfall.
awk '$3 == "direct" || $3 == "contagion" { print $2 }' out | sort > failed
awk '/^Shortfalls/, /^$/ { if ($1 ~ /^b/ && $4 != "0.00") print $1 }' out | sort > short
[ "$(wc -l < failed)" -gt 1000 ]
diff failed short

# A floor saves some of them, and brings down nobody else.
"$PROGRAM" large.json --shock 40 --floor 55 --step 100 > out
grep -qx 'Asset price: 100 before, 60 after the shock, 55 at equilibrium' out
awk '$3 == "direct" || $3 == "contagion" { print $2 }' out | sort > still_failed
[ -n "$(comm -23 failed still_failed)" ]
[ -z "$(comm -13 failed still_failed)" ]

# With loan books, and nothing due, the same institutions sell nothing until there's a run.
sed 's/"holdings": 100/&, "loan_book": 11000/g; s/"amount": 6000/"amount": 12000, "percent_due": 0/g
  s/"rank": 2/&, "percent_due": 0/g' large.json > ordinary.json
"$PROGRAM" ordinary.json > out
grep -qx 'Asset price: 100 before, 100 after the shock, 100 at equilibrium' out

# Those that fail in a run are the ones whose capital ends up negative.
"$PROGRAM" ordinary.json --shock 95 --run 60 --step 0.01 > out
awk '$3 == "direct" || $3 == "contagion" { print $2 }' out | sort > failed
awk '/^Capital and funding/, /^$/ { if ($3 ~ /^-/) print $1 }' out | sort > short
[ "$(wc -l < failed)" -gt 1000 ]
diff failed short

cat > limits.json <<'END'
{
  "own_bank": "B",
  "asset": {"price": 1000000000000, "fall_if_all_sold": 50},
  "institutions": [{"name": "A", "holdings": 1000}, {"name": "B", "cash": 1000000000000000}],
  "debts": [{"debtor": "A", "creditor": "B", "amount": 1000000000000000}]
}
END
"$PROGRAM" limits.json --shock 50 > out
grep -q '^A  *B  *1  *1,000,000,000,000,000.00  *250,000,000,000,000.00  *25.00%$' out
"$PROGRAM" limits.json --floor 1000000000000 > out
grep -qx 'No institution fails.' out
"$PROGRAM" limits.json --floor 999999999999.999999 > out
grep -q '^A  *B  *1  *1,000,000,000,000,000.00  *999,999,999,999,999.99  *99.99%$' out

cat > richest.json <<'END'
{
  "own_bank": "B",
  "asset": {"price": 1000000000000, "fall_if_all_sold": 50},
  "institutions": [
    {"name": "A", "loan_book": 1000000000000000},
    {"name": "B", "cash": 1000000000000000, "holdings": 1000, "loan_book": 1000000000000000}
  ],
  "debts": [{"debtor": "A", "creditor": "B", "amount": 1000000000000000, "percent_due": 99.99}]
}
END
"$PROGRAM" richest.json --shock 50 --hit B --run 100 > out
grep -q '^A  *0.00  *0.00  *999,900,000,000,000.00  *999,900,000,000,000.00$' out
grep -q '^B  *4,000,000,000,000,000.00  *3,000,000,000,000,000.00  *0.00  *0.00$' out

# The largest cycle there can be leaks 4.00 and takes in 1.00, so it pays a quarter.
# Plain iteration would never get there, so this only ends if the shortcut passes its check.
cat > cycle.json <<'END'
{
  "own_bank": "B",
  "asset": {"price": 0, "fall_if_all_sold": 0},
  "institutions": [{"name": "A", "cash": 1}, {"name": "B"}],
  "debts": [
    {"debtor": "A", "amount": 4},
    {"debtor": "A", "creditor": "B", "amount": 499999999999998},
    {"debtor": "B", "creditor": "A", "amount": 499999999999998}
  ]
}
END
"$PROGRAM" cycle.json > out
grep -q '^B  *A  *1  *499,999,999,999,998.00  *124,999,999,999,999.50  *25.00%$' out

# Ten dealers, who are listed first, lend to and borrow from each other and 990 small lenders.
# Nobody has more than a cent of capital, so the 100.00 that's owed outside brings down them all.
awk 'function trade(one, other, amount) {
  printf ",{\"debtor\": \"b%d\", \"creditor\": \"b%d\", \"amount\": %d}", one, other, amount
  printf ",{\"debtor\": \"b%d\", \"creditor\": \"b%d\", \"amount\": %d}", other, one, amount
}
BEGIN {
  n = 1000
  printf "{\"own_bank\": \"b999\", \"asset\": {\"price\": 0, \"fall_if_all_sold\": 0},"
  printf "\"institutions\": ["
  for (i = 0; i < n; i++) printf "%s{\"name\": \"b%d\", \"cash\": 0.01}", i ? "," : "", i
  printf "], \"debts\": [{\"debtor\": \"b0\", \"amount\": 100}"
  for (i = 0; i < 10; i++) for (k = 0; k < i; k++) trade(i, k, 50000)
  for (i = 10; i < n; i++) {
    trade(i, i % 10, 100 + i * 37 % 900)
    trade(i, int(i / 10) % 10, 100 + i * 53 % 900)
  }
  print "]}"
}' > dealers.json
timeout 60 "$PROGRAM" dealers.json > out
grep -qx 'Failures: 1000 of 1000 (1 direct, 999 by contagion)' out
grep -q '^b0  *(outside)  *1  *100.00  *10.00  *10.00%$' out
