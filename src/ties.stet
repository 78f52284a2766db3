// Makes sure of a survival when some institution has nothing to spare.
//
// Holding back from its debtors would tip it over. But what a failed debtor really pays in all is
// between its rounded total and the one with that held back, and made-up figures are round. So this
// tries any whole number of cents that's between the two, and checks it in exact fractions.
part of clearing

// A payout whose recovery is lower by `excess / owed` of a part, so that it can be just a third.
data ExactPayout { rounded: Payout, excess: Funds = 0, owed: i128 = 1 }
  where 0 <= excess < owed, excess == 0 or (rounded is :partial(_, fraction) and fraction > 0)

// Returns the payout that comes to this total, unless that's within rounding of a whole rank.
fn ExactPayout.of(total: Funds, tranches: [Tranche]) -> ExactPayout {
  rounded = affordable(tranches, total)
  tranche = tranches.first_where(each => 0 < rounded.recovery(each.rank) < whole)
    else return ExactPayout { rounded }

  ExactPayout { rounded, excess: rounded.total(tranches) - total, owed: tranche.owed.units }
}

fn ExactPayout.is_rounded(self, debt_rank: Rank) -> Bool {
  @rounded is :partial(rank, _) and rank == debt_rank
}

// Returns no less than rounding adds to the payment on this amount.
fn ExactPayout.excess_on(self, amount: Amount, rank: Rank) -> Funds {
  claim result == @most_excess(amount.units, rank)

  if @is_rounded(rank) { (@excess * amount.units + @owed - 1) / @owed } else { 0 }
}

// Returns true if the institution is sure to survive. `settled` only suggests how it might.
fn survives_in_whole_cents(network: Network, shock: Shock, who: Size, settled: State) -> Bool {
  require who < network.institutions.size
  claim if result { not must_fail(network, shock, who) }

  // Nobody else may fail, and the price stays where it settled, so holding back tips nothing over.
  shocked = State.after(shock, network)
  (failed, price) = (settled.failed(network), settled.price)
  pegged = State { ..shocked, opening_price: price, floor: price, price }
  cautious = pegged.holding_back(network, failed).without_rounds(network, failed, who)

  payouts = List.filled_by(network.books.size, each => {
    tranches = network.books[each].tranches
    whole_cents = funds_of(round_down(settled.payouts[each].total(tranches)))
    ExactPayout.of(max(whole_cents, cautious.payouts[each].total(tranches)), tranches)
  })

  positions = List.filled_by(
    payouts.size,
    each => less_rounding(shocked.positions[each], network, payouts, each),
  )
  corrected = State { ..shocked, positions, payouts: payouts.map(payout => payout.rounded), price }
  if corrected.payouts[who] is not :in_full or not corrected.is_exact(network) { return false }

  proof a_corrected_survivor_need_not_fail(corrected, network, shock, payouts, who)
  true
}

// Returns a position that makes up for the rounding in what the institution pays and is paid. Any
// error leaves it with less.
fn less_rounding(
  position: Position,
  network: Network,
  payouts: [ExactPayout],
  who: Size,
) -> Position {
  claim is_corrected(position, result, who, payouts, network.debts)

  own = payouts[who]
  book = network.books[who]
  proof rounded_cents_are_on_the_debts(network, who, own)
  proof loans_add_up(
    network,
    who,
    loan => excess_of(payouts, loan.debtor, loan.amount.units, loan.rank),
  )
  proof loans_add_up(
    network,
    who,
    loan => excess_of(payouts, loan.debtor, loan.due.units, loan.rank),
  )
  cents =
    book.tranches.sum(tranche => if own.is_rounded(tranche.rank) { tranche.owed.units } else { 0 })
  paid = own.excess * cents / own.owed
  received = book.loans.sum(loan => payouts[loan.debtor].excess_on(loan.amount, loan.rank))
  received_now = book.loans.sum(loan => payouts[loan.debtor].excess_on(loan.due, loan.rank))
  Position {
    ..position,
    cash: position.cash - received_now,
    loan_book: position.loan_book + paid - (received - received_now),
  }
}
