{
  "own_bank": "Harbor Bank",
  "asset": {"price": 100, "fall_if_all_sold": 20},
  "institutions": [
    {"name": "Harbor Bank", "cash": 7700, "holdings": 10},
    {"name": "Alder Capital", "cash": 500, "holdings": 60},
    {"name": "Birch Trust", "cash": 2500, "holdings": 10},
    {"name": "Cedar Savings", "cash": 3000, "holdings": 20},
    {"name": "Dune Mutual", "cash": 6000, "holdings": 20}
  ],
  "debts": [
    {"debtor": "Alder Capital", "amount": 2000},
    {"debtor": "Alder Capital", "creditor": "Birch Trust", "amount": 2400, "rank": 2},
    {"debtor": "Alder Capital", "creditor": "Dune Mutual", "amount": 1200, "rank": 2},
    {"debtor": "Birch Trust", "amount": 3000},
    {"debtor": "Birch Trust", "creditor": "Cedar Savings", "amount": 1500, "rank": 2},
    {"debtor": "Birch Trust", "creditor": "Harbor Bank", "amount": 1000, "rank": 2},
    {"debtor": "Cedar Savings", "amount": 4000},
    {"debtor": "Cedar Savings", "creditor": "Harbor Bank", "amount": 1500, "rank": 2},
    {"debtor": "Dune Mutual", "amount": 6500},
    {"debtor": "Harbor Bank", "amount": 9000},
    {"debtor": "Harbor Bank", "creditor": "Alder Capital", "amount": 300, "rank": 2}
  ]
}
