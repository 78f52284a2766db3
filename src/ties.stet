// Makes sure of a survival when some institution has nothing to spare.
//
// Holding back from its debtors would tip it over. But what a failed debtor really pays in all is
// between its rounded total and the one with that held back, and made-up figures are round. So this
// tries any whole number of cents that's between the two, and checks it in exact fractions.
part of clearing

// A payout whose recovery is lower by `excess / owed` of a part, so that it can be just a third.
data ExactPayout { rounded: Payout, excess: Funds = 0, owed: i128 = 1 }
  where 0 <= excess < owed, excess == 0 or (rounded is :partial(_, fraction) and fraction > 0)

// Returns the payout that comes to this total, unless that's within rounding of a whole rank.
fn ExactPayout.of(total: Funds, tranches: [Tranche]) -> ExactPayout {
  rounded = affordable(tranches, total)
  tranche = tranches.first_where(each => 0 < rounded.recovery(each.rank) < whole)
    else return ExactPayout { rounded }

  ExactPayout { rounded, excess: rounded.total(tranches) - total, owed: tranche.owed.units }
}

// Returns the cents if they're owed at the rank that's paid in part, and otherwise 0.
fn ExactPayout.if_rounded(self, cents: Int, debt_rank: Rank) -> Int {
  if @rounded is :partial(rank, _) and rank == debt_rank { cents } else { 0 }
}

// Returns no less than rounding adds to the payment on this amount.
fn ExactPayout.excess_on(self, amount: Amount, rank: Rank) -> Funds {
  claim result * @owed >= @if_rounded(amount.units, rank) * @excess

  (@excess * @if_rounded(amount.units, rank) + @owed - 1) / @owed
}

// Returns true if the institution is sure to survive. `settled` only suggests how it might.
fn survives_in_whole_cents(network: Network, shock: Shock, who: Size, settled: State) -> Bool {
  require who < network.institutions.size
  claim if result { not must_fail(network, shock, who) }

  // Nobody else may fail, and the price stays where it settled, so holding back tips nothing over.
  shocked = State.after(shock, network)
  (failed, price) = (settled.failed(network), settled.price)
  cautious = State { ..shocked, opening_price: price, floor: price, price }.holding_back(
    network, failed,
  ).without_rounds(network, failed, who)

  payouts = List.filled_by(network.books.size, each => {
    tranches = network.books[each].tranches
    whole_cents = funds_of(round_down(settled.payouts[each].total(tranches)))
    ExactPayout.of(max(whole_cents, cautious.payouts[each].total(tranches)), tranches)
  })

  rounded = State { ..shocked, payouts: payouts.map(payout => payout.rounded), price }
  corrected = State { ..rounded, positions: less_rounding(shocked.positions, network, payouts) }
  if rounded.payouts[who] is not :in_full or not corrected.is_exact(network) { return false }

  true
}

// Returns positions that make up for the rounding of the payouts, by taking it back from the
// creditors and giving it to the debtors. Any error leaves an institution with less.
fn less_rounding(
  positions: [Position],
  network: Network,
  payouts: [ExactPayout],
) -> List<Position> {
  List.filled_by(positions.size, who => {
    (position, payout, book) = (positions[who], payouts[who], network.books[who])
    owed = book.tranches.sum(tranche => payout.if_rounded(tranche.owed.units, tranche.rank))
    paid = payout.excess * owed / payout.owed
    received = book.loans.sum(loan => payouts[loan.debtor].excess_on(loan.amount, loan.rank))
    received_now = book.loans.sum(loan => payouts[loan.debtor].excess_on(loan.due, loan.rank))
    Position {
      ..position,
      cash: position.cash - received_now,
      loan_book: position.loan_book + paid - (received - received_now),
    }
  })
}
