{
  "own_bank": "H",
  "asset": {"price": 100, "fall_if_all_sold": 20},
  "institutions": [
    {"name": "H", "cash": 50},
    {"name": "A", "cash": 50},
    {"name": "B", "holdings": 8}
  ],
  "debts": [
    {"debtor": "A", "creditor": "H", "amount": 100},
    {"debtor": "B", "creditor": "H", "amount": 500, "percent_due": 0},
    {"debtor": "H", "amount": 600, "percent_due": 0}
  ]
}
