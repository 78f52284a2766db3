{
  "own_bank": "Harbor",
  "asset": {"price": 100, "fall_if_all_sold": 20},
  "institutions": [
    {"name": "Harbor", "holdings": 10}
  ],
  "debts": [
    {"debtor": "Harbor", "amount": 750}
  ]
}
