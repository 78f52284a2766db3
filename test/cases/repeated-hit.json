{
  "own_bank": "Harbor",
  "asset": {"price": 100, "fall_if_all_sold": 20},
  "institutions": [
    {"name": "Harbor", "cash": 100},
    {"name": "Alder", "cash": 1000},
    {"name": "Birch", "cash": 500}
  ],
  "debts": [
    {"debtor": "Alder", "creditor": "Harbor", "amount": 900},
    {"debtor": "Birch", "creditor": "Harbor", "amount": 200},
    {"debtor": "Harbor", "amount": 1000}
  ]
}
