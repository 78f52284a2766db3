{
  "own_bank": "Harbor",
  "asset": {"price": 100, "fall_if_all_sold": 0},
  "institutions": [
    {"name": "Harbor", "cash": 50, "holdings": 2, "loan_book": 400},
    {"name": "Alder", "holdings": 10}
  ],
  "debts": [
    {"debtor": "Harbor", "amount": 1000, "percent_due": 50},
    {"debtor": "Alder", "creditor": "Harbor", "amount": 600, "percent_due": 25},
    {"debtor": "Alder", "amount": 200}
  ]
}
