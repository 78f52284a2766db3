{
  "own_bank": "Harbor",
  "asset": {"price": 100, "fall_if_all_sold": 100},
  "institutions": [
    {"name": "Harbor", "holdings": 100}
  ],
  "debts": [
    {"debtor": "Harbor", "amount": 100}
  ]
}
