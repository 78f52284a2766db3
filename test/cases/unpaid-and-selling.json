{
  "own_bank": "Harbor",
  "asset": {"price": 100, "fall_if_all_sold": 20},
  "institutions": [
    {"name": "Harbor"},
    {"name": "Alder", "cash": 200, "holdings": 10},
    {"name": "Birch", "cash": 50}
  ],
  "debts": [
    {"debtor": "Harbor", "amount": 1140},
    {"debtor": "Alder", "creditor": "Harbor", "amount": 1150},
    {"debtor": "Birch", "creditor": "Alder", "amount": 200}
  ]
}
