{
  "own_bank": "Harbor",
  "asset": {"price": 100, "fall_if_all_sold": 20},
  "institutions": [
    {"name": "Harbor", "cash": 1000, "holdings": 30, "loan_book": 5500},
    {"name": "Alder", "cash": 1000, "holdings": 40, "loan_book": 5000},
    {"name": "Birch", "cash": 2000, "holdings": 30, "loan_book": 5000}
  ],
  "debts": [
    {"debtor": "Harbor", "amount": 9300, "percent_due": 5},
    {"debtor": "Alder", "amount": 9000, "percent_due": 5},
    {"debtor": "Alder", "creditor": "Harbor", "amount": 500, "rank": 2, "percent_due": 0},
    {"debtor": "Birch", "amount": 9000, "percent_due": 10}
  ]
}
