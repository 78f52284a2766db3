{
  "own_bank": "b0",
  "asset": {"price": 100, "fall_if_all_sold": 20},
  "institutions": [
    {"name": "b0", "cash": 11000, "holdings": 100},
    {"name": "b1", "cash": 11000, "holdings": 100},
    {"name": "b2", "cash": 11000, "holdings": 100},
    {"name": "b3", "cash": 11000, "holdings": 100},
    {"name": "b4", "cash": 11000, "holdings": 100},
    {"name": "b5", "cash": 11000, "holdings": 100},
    {"name": "b6", "cash": 11000, "holdings": 100},
    {"name": "b7", "cash": 11000, "holdings": 100},
    {"name": "b8", "cash": 11000, "holdings": 100},
    {"name": "b9", "cash": 11000, "holdings": 100},
    {"name": "b10", "cash": 11000, "holdings": 100},
    {"name": "b11", "cash": 11000, "holdings": 100}
  ],
  "debts": [
    {"debtor": "b0", "creditor": "b1", "amount": 3723, "rank": 2},
    {"debtor": "b0", "creditor": "b8", "amount": 1063, "rank": 2},
    {"debtor": "b0", "creditor": "b9", "amount": 960, "rank": 2},
    {"debtor": "b0", "creditor": "b4", "amount": 2938, "rank": 2},
    {"debtor": "b0", "creditor": "b8", "amount": 2216, "rank": 2},
    {"debtor": "b1", "creditor": "b10", "amount": 1952, "rank": 2},
    {"debtor": "b1", "creditor": "b8", "amount": 2618, "rank": 2},
    {"debtor": "b1", "creditor": "b4", "amount": 950, "rank": 2},
    {"debtor": "b1", "creditor": "b0", "amount": 622, "rank": 2},
    {"debtor": "b1", "creditor": "b10", "amount": 1598, "rank": 2},
    {"debtor": "b2", "creditor": "b3", "amount": 2751, "rank": 2},
    {"debtor": "b2", "creditor": "b4", "amount": 653, "rank": 2},
    {"debtor": "b2", "creditor": "b0", "amount": 176, "rank": 2},
    {"debtor": "b2", "creditor": "b7", "amount": 3196, "rank": 2},
    {"debtor": "b2", "creditor": "b3", "amount": 3374, "rank": 2},
    {"debtor": "b3", "creditor": "b8", "amount": 1937, "rank": 2},
    {"debtor": "b3", "creditor": "b1", "amount": 2945, "rank": 2},
    {"debtor": "b3", "creditor": "b10", "amount": 2926, "rank": 2},
    {"debtor": "b3", "creditor": "b10", "amount": 1618, "rank": 2},
    {"debtor": "b3", "creditor": "b1", "amount": 1822, "rank": 2},
    {"debtor": "b4", "creditor": "b7", "amount": 3600, "rank": 2},
    {"debtor": "b4", "creditor": "b10", "amount": 400, "rank": 2},
    {"debtor": "b4", "creditor": "b5", "amount": 557, "rank": 2},
    {"debtor": "b4", "creditor": "b0", "amount": 889, "rank": 2},
    {"debtor": "b4", "creditor": "b9", "amount": 3955, "rank": 2},
    {"debtor": "b5", "creditor": "b4", "amount": 1787, "rank": 2},
    {"debtor": "b5", "creditor": "b4", "amount": 3504, "rank": 2},
    {"debtor": "b5", "creditor": "b10", "amount": 1726, "rank": 2},
    {"debtor": "b5", "creditor": "b2", "amount": 3414, "rank": 2},
    {"debtor": "b5", "creditor": "b0", "amount": 2352, "rank": 2},
    {"debtor": "b6", "creditor": "b0", "amount": 2188, "rank": 2},
    {"debtor": "b6", "creditor": "b4", "amount": 1670, "rank": 2},
    {"debtor": "b6", "creditor": "b4", "amount": 952, "rank": 2},
    {"debtor": "b6", "creditor": "b0", "amount": 2794, "rank": 2},
    {"debtor": "b6", "creditor": "b7", "amount": 3508, "rank": 2},
    {"debtor": "b7", "creditor": "b0", "amount": 2482, "rank": 2},
    {"debtor": "b7", "creditor": "b6", "amount": 2850, "rank": 2},
    {"debtor": "b7", "creditor": "b10", "amount": 2862, "rank": 2},
    {"debtor": "b7", "creditor": "b1", "amount": 3952, "rank": 2},
    {"debtor": "b7", "creditor": "b4", "amount": 3706, "rank": 2},
    {"debtor": "b8", "creditor": "b6", "amount": 2332, "rank": 2},
    {"debtor": "b8", "creditor": "b10", "amount": 2924, "rank": 2},
    {"debtor": "b8", "creditor": "b7", "amount": 865, "rank": 2},
    {"debtor": "b8", "creditor": "b7", "amount": 3407, "rank": 2},
    {"debtor": "b8", "creditor": "b6", "amount": 1094, "rank": 2},
    {"debtor": "b9", "creditor": "b2", "amount": 510, "rank": 2},
    {"debtor": "b9", "creditor": "b11", "amount": 1975, "rank": 2},
    {"debtor": "b9", "creditor": "b8", "amount": 1981, "rank": 2},
    {"debtor": "b9", "creditor": "b11", "amount": 1410, "rank": 2},
    {"debtor": "b9", "creditor": "b11", "amount": 1682, "rank": 2},
    {"debtor": "b10", "creditor": "b1", "amount": 83, "rank": 2},
    {"debtor": "b10", "creditor": "b3", "amount": 1750, "rank": 2},
    {"debtor": "b10", "creditor": "b5", "amount": 3575, "rank": 2},
    {"debtor": "b10", "creditor": "b0", "amount": 182, "rank": 2},
    {"debtor": "b10", "creditor": "b8", "amount": 2518, "rank": 2},
    {"debtor": "b11", "creditor": "b0", "amount": 1548, "rank": 2},
    {"debtor": "b11", "creditor": "b9", "amount": 1356, "rank": 2},
    {"debtor": "b11", "creditor": "b8", "amount": 3609, "rank": 2},
    {"debtor": "b11", "creditor": "b4", "amount": 2071, "rank": 2},
    {"debtor": "b11", "creditor": "b3", "amount": 148, "rank": 2},
    {"debtor": "b0", "amount": 17333, "percent_due": 0},
    {"debtor": "b1", "amount": 24179, "percent_due": 0},
    {"debtor": "b2", "amount": 13217, "percent_due": 0},
    {"debtor": "b3", "amount": 16642, "percent_due": 0},
    {"debtor": "b4", "amount": 28452, "percent_due": 0},
    {"debtor": "b5", "amount": 10412, "percent_due": 0},
    {"debtor": "b6", "amount": 14546, "percent_due": 0},
    {"debtor": "b7", "amount": 18239, "percent_due": 0},
    {"debtor": "b8", "amount": 24680, "percent_due": 0},
    {"debtor": "b9", "amount": 18119, "percent_due": 0},
    {"debtor": "b10", "amount": 27831, "percent_due": 0},
    {"debtor": "b11", "amount": 15715, "percent_due": 0}
  ]
}
