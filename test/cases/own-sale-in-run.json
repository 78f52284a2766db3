{
  "own_bank": "Harbor",
  "asset": {"price": 100, "fall_if_all_sold": 20},
  "institutions": [
    {"name": "Harbor", "holdings": 10, "loan_book": 50},
    {"name": "Alder", "holdings": 10, "loan_book": 49.99}
  ],
  "debts": [
    {"debtor": "Harbor", "amount": 1000, "percent_due": 47.5},
    {"debtor": "Alder", "amount": 1000, "percent_due": 10}
  ]
}
