{
  "own_bank": "Harbor",
  "asset": {"price": 100, "fall_if_all_sold": 0},
  "institutions": [
    {"name": "Harbor"},
    {"name": "Alder", "cash": 1}
  ],
  "debts": [
    {"debtor": "Alder", "amount": 4},
    {"debtor": "Alder", "creditor": "Harbor", "amount": 1000000000},
    {"debtor": "Harbor", "creditor": "Alder", "amount": 1000000000}
  ]
}
