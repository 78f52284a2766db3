const asset = Asset { price: 10, fall_if_all_sold: 0 }

fn pair(holdings: Units = 0) -> List<Institution> {
  [Institution { name: "A", holdings }, Institution { name: "B", holdings }]
}

test "a book has a tranche for each rank that's owed anything, in the order of payment" {
  junior = Debt { debtor: 0, creditor: 1, amount: 5, rank: 7, percent_due: 33.33 }
  debts: List<Debt> = [
    junior,
    Debt { debtor: 0, creditor: none, amount: 3, rank: 2 },
    Debt { debtor: 0, creditor: 1, amount: 0, rank: 4 },
    Debt { debtor: 0, creditor: none, amount: 1.50, rank: 7 },
  ]

  expect Network(asset, pair(), debts, 0).books == [
    Book {
      tranches: [Tranche { rank: 2, owed: 3 }, Tranche { rank: 7, owed: 6.50 }],
      receivables: [],
    },
    Book { tranches: [], receivables: [Receivable { debtor: 0, rank: 7, amount: 5, due: 1.66 }] },
  ]
}

test "totals may reach the limit, but not pass it" {
  largest = Debt { debtor: 0, creditor: 1, amount: max_money, rank: 1 }
  expect Network(asset, pair(), [largest], 0).debts.size == 1
  expect Network(asset, pair(), [largest, Debt { ..largest, amount: 0.01 }], 0) fails TooLarge.debts

  expect Network(asset, pair(max_money / 20), [], 0).total_holdings == max_money / 10
  expect Network(asset, pair(max_money / 20 + 1), [], 0) fails TooLarge.value
  expect Network(asset, pair(max_money), [], 0) fails TooLarge.holdings
}
