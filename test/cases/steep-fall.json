{
  "own_bank": "Harbor",
  "asset": {"price": 100, "fall_if_all_sold": 100},
  "institutions": [
    {"name": "Harbor", "holdings": 8},
    {"name": "Outside", "holdings": 2}
  ],
  "debts": [
    {"debtor": "Harbor", "amount": 250},
    {"debtor": "Outside", "amount": 500}
  ]
}
