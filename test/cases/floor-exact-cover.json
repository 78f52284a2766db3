{
  "own_bank": "Harbor",
  "asset": {"price": 1250, "fall_if_all_sold": 30},
  "institutions": [
    {"name": "Harbor", "cash": 1000, "holdings": 1000000}
  ],
  "debts": [
    {"debtor": "Harbor", "amount": 1100123956}
  ]
}
