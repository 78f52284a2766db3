{
  "own_bank": "Harbor",
  "asset": {"price": 10, "fall_if_all_sold": 0},
  "institutions": [
    {"name": "Harbor"},
    {"name": "A"},
    {"name": "B"},
    {"name": "C", "cash": 100},
    {"name": "D", "cash": 1000000},
    {"name": "E"},
    {"name": "F"},
    {"name": "G"}
  ],
  "debts": [
    {"debtor": "Harbor", "amount": 0.01},
    {"debtor": "A", "creditor": "Harbor", "amount": 0.02},
    {"debtor": "A", "creditor": "B", "amount": 1000000000},
    {"debtor": "B", "creditor": "A", "amount": 1000000000},
    {"debtor": "C", "amount": 100},
    {"debtor": "C", "creditor": "A", "amount": 0.01, "rank": 2},
    {"debtor": "D", "amount": 1000000},
    {"debtor": "D", "creditor": "A", "amount": 0.01},
    {"debtor": "E", "creditor": "F", "amount": 0.02},
    {"debtor": "F", "creditor": "C", "amount": 0.01},
    {"debtor": "F", "creditor": "G", "amount": 0.01},
    {"debtor": "G", "creditor": "D", "amount": 0.01}
  ]
}
