{
  "own_bank": "Harbor",
  "asset": {"price": 0.333333, "fall_if_all_sold": 0},
  "institutions": [
    {"name": "Harbor", "holdings": 1, "loan_book": 500},
    {"name": "Alder", "holdings": 3}
  ],
  "debts": [
    {"debtor": "Harbor", "amount": 100.01, "percent_due": 0},
    {"debtor": "Harbor", "amount": 100, "rank": 2, "percent_due": 60},
    {"debtor": "Harbor", "creditor": "Alder", "amount": 100, "percent_due": 10},
    {"debtor": "Alder", "amount": 101, "percent_due": 0}
  ]
}
