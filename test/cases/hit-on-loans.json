{
  "own_bank": "Harbor",
  "asset": {"price": 100, "fall_if_all_sold": 20},
  "institutions": [
    {"name": "Harbor", "cash": 20, "holdings": 10},
    {"name": "Alder", "cash": 100, "holdings": 10, "loan_book": 900}
  ],
  "debts": [
    {"debtor": "Harbor", "amount": 930, "percent_due": 0},
    {"debtor": "Alder", "amount": 1850, "percent_due": 0}
  ]
}
