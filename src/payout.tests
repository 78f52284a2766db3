const tranches = [Tranche { rank: 1, owed: 60 }, Tranche { rank: 3, owed: 30 }]

fn debt(amount: Amount, rank: Rank) -> Debt { Debt { debtor: 0, creditor: none, amount, rank } }

test "the ranks are paid in order" {
  expect affordable(tranches, 0) == :partial(rank: 1, fraction: 0)
  expect affordable(tranches, funds_of(15)) == :partial(rank: 1, fraction: whole / 4)
  expect affordable(tranches, funds_of(60)) == :partial(rank: 3, fraction: 0)
  expect affordable(tranches, funds_of(75)) == :partial(rank: 3, fraction: whole / 2)
  expect affordable(tranches, funds_of(89.99)) is :partial(3, _)
  expect affordable(tranches, funds_of(90)) == :in_full
  expect affordable([], 0) == :in_full
}

test "a third is paid as a third, and rounded down to a cent" {
  payout = affordable(tranches, funds_of(70))
  expect payout.payment(debt(60, 1)) == 60
  expect payout.payment(debt(27, 3)) == 9
  expect payout.payment(debt(2, 3)) == 0.66
  expect payout.payment(debt(5, 4)) == 0
}

test "a cent short of the largest debt is a failure" {
  largest = debt(1_000_000_000_000_000, 1)
  payout = affordable([Tranche { rank: 1, owed: largest.amount }], funds_of(largest.amount - 0.01))
  expect payout.payment(largest) == largest.amount - 0.01
}

test "more funds never give a lower payout" (cents: u16, more: u8) {
  funds = funds_of(Money.units(Int(cents)))
  larger = affordable(tranches, funds + funds_of(Money.units(Int(more))))
  expect not larger.is_below(affordable(tranches, funds))
}
