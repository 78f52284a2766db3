#!/bin/sh
# Runs the largest amounts that a file may have through the built program.
set -eu

# The highest price, and the most cash and debt.
cat > limits.json <<'END'
{
  "own_bank": "B",
  "asset": {"price": 1000000000000, "fall_if_all_sold": 50},
  "institutions": [{"name": "A", "holdings": 1000}, {"name": "B", "cash": 1000000000000000}],
  "debts": [{"debtor": "A", "creditor": "B", "amount": 1000000000000000}]
}
END
"$PROGRAM" limits.json --shock 50 > out
grep -q '^A  *B  *1  *1,000,000,000,000,000.00  *250,000,000,000,000.00  *25.00%$' out
"$PROGRAM" limits.json --floor 1000000000000 > out
grep -qx 'No institution fails.' out
"$PROGRAM" limits.json --floor 999999999999.999999 > out
grep -q '^A  *B  *1  *1,000,000,000,000,000.00  *999,999,999,999,999.99  *99.99%$' out

# The largest loan books too, under a hit and a run.
cat > richest.json <<'END'
{
  "own_bank": "B",
  "asset": {"price": 1000000000000, "fall_if_all_sold": 50},
  "institutions": [
    {"name": "A", "loan_book": 1000000000000000},
    {"name": "B", "cash": 1000000000000000, "holdings": 1000, "loan_book": 1000000000000000}
  ],
  "debts": [{"debtor": "A", "creditor": "B", "amount": 1000000000000000, "percent_due": 99.99}]
}
END
"$PROGRAM" richest.json --shock 50 --hit B --run 100 > out
grep -q '^A  *0.00  *0.00  *999,900,000,000,000.00  *999,900,000,000,000.00$' out
grep -q '^B  *4,000,000,000,000,000.00  *3,000,000,000,000,000.00  *0.00  *0.00$' out

# The largest cycle there can be leaks 4.00 and takes in 1.00, so it pays a quarter.
# Plain iteration would never get there, so this only ends if the shortcut passes its check.
cat > cycle.json <<'END'
{
  "own_bank": "B",
  "asset": {"price": 0, "fall_if_all_sold": 0},
  "institutions": [{"name": "A", "cash": 1}, {"name": "B"}],
  "debts": [
    {"debtor": "A", "amount": 4},
    {"debtor": "A", "creditor": "B", "amount": 499999999999998},
    {"debtor": "B", "creditor": "A", "amount": 499999999999998}
  ]
}
END
"$PROGRAM" cycle.json > out
grep -q '^B  *A  *1  *499,999,999,999,998.00  *124,999,999,999,999.50  *25.00%$' out
