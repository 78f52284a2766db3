{
  "own_bank": "Harbor",
  "asset": {"price": 100, "fall_if_all_sold": 20},
  "institutions": [
    {"name": "Harbor"},
    {"name": "Alder", "holdings": 10}
  ],
  "debts": [
    {"debtor": "Alder", "creditor": "Harbor", "amount": 1000},
    {"debtor": "Harbor", "amount": 800}
  ]
}
