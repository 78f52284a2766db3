{
  "own_bank": "Harbor",
  "asset": {"price": 100, "fall_if_all_sold": 40},
  "institutions": [
    {"name": "Harbor", "cash": 100, "holdings": 10},
    {"name": "Alder", "cash": 100, "holdings": 20},
    {"name": "Birch", "cash": 300, "holdings": 10}
  ],
  "debts": [
    {"debtor": "Harbor", "amount": 1200},
    {"debtor": "Alder", "amount": 1600},
    {"debtor": "Alder", "amount": 400, "creditor": "Harbor"},
    {"debtor": "Birch", "amount": 1000}
  ]
}
