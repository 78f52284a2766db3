// Makes sure of a survival when some institution has nothing to spare.
//
// Holding back from its debtors would tip it over. But what a failed debtor really pays in all is
// between its rounded total and the one with that held back, and made-up figures are round. So this
// tries any whole number of cents that's between the two, and checks it in exact fractions.
part of clearing

// Returns true if the institution is sure to survive. `settled` only suggests how it might.
fn survives_in_whole_cents(network: Network, shock: Shock, who: Size, settled: State) -> Bool {
  require who < network.institutions.size
  claim if result { not must_fail(network, shock, who) }

  // Nobody else may fail, and the price stays where it settled, so holding back tips nothing over.
  shocked = State.after(shock, network)
  (failed, price) = (settled.failed(network), settled.price)
  pegged = State { ..shocked, opening_price: price, floor: price, price }
  cautious = pegged.holding_back(network, failed).without_rounds(network, failed, who)

  payouts = List.filled_by(network.books.size, each => {
    tranches = network.books[each].tranches
    whole_cents = funds_of(round_down(settled.payouts[each].total(tranches)))
    FinePayout.of(max(whole_cents, cautious.payouts[each].total(tranches)), tranches)
  })

  positions = List.filled_by(
    payouts.size,
    each => less_rounding(shocked.positions[each], network, payouts, each),
  )
  corrected = State { ..shocked, positions, payouts: payouts.map(payout => payout.rounded), price }
  if corrected.payouts[who] is not :in_full or not corrected.is_exact(network) { return false }

  proof a_corrected_survivor_need_not_fail(corrected, network, shock, payouts, who)
  true
}

// Returns a position that makes up for the rounding in what the institution pays and is paid. Any
// error leaves it with less.
fn less_rounding(
  position: Position,
  network: Network,
  payouts: [FinePayout],
  who: Size,
) -> Position {
  claim is_corrected(position, result, who, payouts, network.debts)

  paid = rounding_paid(network, payouts, who) / payouts[who].divisor
  (received, received_now) = most_rounding_received(network, payouts, who)
  Position {
    ..position,
    cash: position.cash - received_now,
    loan_book: position.loan_book + paid - (received - received_now),
  }
}
