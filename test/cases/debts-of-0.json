{
  "own_bank": "Harbor",
  "asset": {"price": 100, "fall_if_all_sold": 20},
  "institutions": [
    {"name": "Harbor", "cash": 10},
    {"name": "Alder", "cash": 150}
  ],
  "debts": [
    {"debtor": "Alder", "amount": 100},
    {"debtor": "Alder", "creditor": "Harbor", "amount": 0},
    {"debtor": "Alder", "amount": 100, "rank": 2},
    {"debtor": "Alder", "creditor": "Harbor", "amount": 0, "rank": 2},
    {"debtor": "Alder", "creditor": "Harbor", "amount": 0, "rank": 3},
    {"debtor": "Alder", "creditor": "Harbor", "amount": 0.01, "rank": 4},
    {"debtor": "Alder", "amount": 0, "rank": 4}
  ]
}
