import ./payout { funds_of }
import ./samples { bank, network_of, owes }

test "a third is a third once its rounding is taken back" {
  debts = [owes(0, 1, 90, percent_due: 10), owes(0, none, 60), owes(0, 1, 7, rank: 2)]
  network = network_of([bank(50), bank(0)], debts)
  tranches = network.books[0].tranches
  third = FinePayout.of(funds_of(50), tranches)
  payouts = [third, FinePayout { rounded: :in_full }]
  expect third.rounded.total(tranches) - rounding_paid(network, payouts, 0) / third.divisor
    == funds_of(50)

  (in_all, now) = most_rounding_received(network, payouts, 1)
  expect third.rounded.recovered(90, 1) - in_all == funds_of(30)
  expect third.rounded.recovered(9, 1) - now == funds_of(3)
  expect rounding_received(network, payouts, 1) == in_all * third.divisor
}

test "a total that ends with a rank has no rounding" {
  tranches = [Tranche { rank: 1, owed: 60 }, Tranche { rank: 3, owed: 30 }]
  expect FinePayout.of(funds_of(each(0, 60, 90)), tranches).rounding == 0
}
