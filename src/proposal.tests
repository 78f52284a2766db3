import ./samples { bank, network_of, owes, price_shock }

// The second institution pays this much in all, and the rest pay in full.
fn proposing(network: Network, total: Funds, price: Price) -> Proposal {
  var payouts = List.filled(network.books.size, FinePayout { rounded: :in_full })
  payouts[1] = FinePayout.of(total, network.books[1].tranches)
  Proposal { payouts, price }
}

test "a proposal is refused if anyone pays even a part of a cent more than it has" {
  // The bank has to be paid all that the other has, which is a third of the debt.
  (change, is_shown): (Funds, Bool) = each((-1, false), (0, true), (1, false))
  network = network_of([bank(0), bank(1)], [owes(1, 0, 3), owes(0, none, 1)])
  proposal = proposing(network, funds_of(1) + change, 10)
  expect proposal.shows_survival(network, price_shock(0), 0) == is_shown
  expect not proposal.shows_survival(network, price_shock(0), 1)
}

test "a proposal is refused if it takes rounding to spare a sale that would lower the price" {
  // If it's paid any less than 1.00, the bank sells its unit, and the price halves.
  (change, price, is_shown): (Funds, Price, Bool) =
    each((0, 10, true), (-1, 10, false), (-1, 5.000001, false), (-1, 5, true))
  network = network_of([bank(0, 1), bank(1)], [owes(1, 0, 3), owes(0, none, 1)], 50)
  proposal = proposing(network, funds_of(1) + change, price)
  expect proposal.shows_survival(network, price_shock(0), 0) == is_shown
}
