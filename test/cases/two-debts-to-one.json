{
  "own_bank": "harbor",
  "asset": {"price": 100, "fall_if_all_sold": 0},
  "institutions": [
    {"name": "Harbor", "cash": 500},
    {"name": "Alder", "holdings": 10}
  ],
  "debts": [
    {"debtor": "Alder", "creditor": " HARBOR ", "amount": 600},
    {"debtor": "Alder", "creditor": "Harbor", "amount": 200},
    {"debtor": "Harbor", "creditor": "Alder", "amount": 100},
    {"debtor": "Harbor", "amount": 1000, "creditor": null}
  ]
}
