{
  "own_bank": "Birch",
  "asset": {"price": 1.25, "fall_if_all_sold": 30},
  "institutions": [{"name": "Alder", "cash": 10.5, "holdings": 4}, {"name": "Birch"}],
  "debts": [
    {"debtor": "Alder", "creditor": " BIRCH", "amount": 7.25, "rank": 2},
    {"debtor": "Birch", "amount": 3}
  ]
}
