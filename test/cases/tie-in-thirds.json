{
  "own_bank": "Harbor",
  "asset": {"price": 10, "fall_if_all_sold": 0},
  "institutions": [
    {"name": "Harbor"},
    {"name": "Alder", "cash": 1},
    {"name": "Birch", "cash": 1},
    {"name": "Cedar", "holdings": 1}
  ],
  "debts": [
    {"debtor": "Alder", "creditor": "Harbor", "amount": 1},
    {"debtor": "Alder", "amount": 2},
    {"debtor": "Birch", "creditor": "Harbor", "amount": 2},
    {"debtor": "Birch", "amount": 1},
    {"debtor": "Cedar", "creditor": "Harbor", "amount": 7},
    {"debtor": "Harbor", "amount": 8}
  ]
}
