{
  "own_bank": "Harbor",
  "asset": {"price": 100, "fall_if_all_sold": 50},
  "institutions": [
    {"name": "Harbor", "holdings": 10},
    {"name": "Alder", "cash": 200}
  ],
  "debts": [
    {"debtor": "Harbor", "amount": 950},
    {"debtor": "Alder", "amount": 200, "creditor": "Harbor"}
  ]
}
