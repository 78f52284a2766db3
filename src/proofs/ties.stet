// Why exact payouts that pass their check are a way in which the network could settle.
part of clearing

spec fn is_corrected(
  before: Position,
  after: Position,
  who: Int,
  payouts: [FinePayout],
  debts: [Debt],
) -> Bool {
  payout = payouts.get(who) else return false
  given = after.cash
    + after.loan_book
    - before.cash
    - before.loan_book
    + most_rounding_to(who, payouts, debts)
  after.due == before.due
    and after.cash == before.cash - most_rounding_now_to(who, payouts, debts)
    and given * payout.divisor <= rounding_from(who, payouts, debts)
}

// At a scale that's a multiple of the divisor, the recovery is lower by a whole number.
spec fn fine_conduct(payout: FinePayout, scale: Int, units_sold: Int) -> Conduct {
  conduct = conduct_of(payout.rounded, units_sold)
  cut = payout.rounding * (scale / payout.divisor)
  Conduct { ..conduct, fraction: conduct.fraction * scale - cut }
}

spec fn common_scale(payouts: [FinePayout]) -> Int {
  last = payouts.last() else return 1
  common_scale(payouts[..payouts.size - 1]) * last.divisor
}

proof fn the_scale_is_common(payouts: [FinePayout], who: Int) {
  claim common_scale(payouts) >= 1
  claim if 0 <= who < payouts.size { common_scale(payouts) % payouts[who].divisor == 0 }

  if payouts.size > 0 { the_scale_is_common(payouts[..payouts.size - 1], who) }
}

// The settlement pays just what the exact payouts do, and the state has them rounded.
spec fn pays_exactly(other: Settlement, state: State, payouts: [FinePayout]) -> Bool {
  other.scale >= 1
    and other.conduct.size == payouts.size == state.payouts.size
    and every who, payout in payouts {
      other.scale % payout.divisor == 0
        and state.payouts[who] == payout.rounded
        and other.conduct[who] == fine_conduct(payout, other.scale, other.units_sold(who))
    }
}

proof fn a_recovery_is_cut(
  other: Settlement,
  state: State,
  payouts: [FinePayout],
  who: Int,
  rank: Rank,
) {
  require pays_exactly(other, state, payouts) and 0 <= who < payouts.size

  spec step = other.scale / payouts[who].divisor
  claim step * payouts[who].divisor == other.scale
  claim 0 <= other.conduct[who].fraction <= whole * other.scale
  claim other.recovery(who, rank)
    == state.recovery(who, rank) * other.scale - payouts[who].rounding_at(rank) * step
}

proof fn a_payment_loses_at_most_its_rounding(
  other: Settlement,
  state: State,
  payouts: [FinePayout],
  debt: Debt,
  cents: Int,
) {
  require pays_exactly(other, state, payouts) and debt.debtor < payouts.size and cents >= 0

  claim cents * other.recovery(debt.debtor, debt.rank)
    >= (
      cents * state.recovery(debt.debtor, debt.rank)
        - most_rounding_of(payouts, debt.debtor, cents, debt.rank)
    ) * other.scale
}

proof fn receipts_lose_at_most_their_rounding(
  other: Settlement,
  state: State,
  payouts: [FinePayout],
  who: Int,
  debts: [Debt],
) {
  require pays_exactly(other, state, payouts) and every debt in debts { debt.debtor < payouts.size }

  spec all = debts.sum(debt => if debt.creditor == who { state.paid_on(debt) } else { 0 })
  spec now = debts.sum(debt => if debt.creditor == who { state.paid_now_on(debt) } else { 0 })
  claim other.paid_to(who, debts) >= (all - most_rounding_to(who, payouts, debts)) * other.scale
  claim other.paid_now_to(who, debts)
    >= (now - most_rounding_now_to(who, payouts, debts)) * other.scale

  if debts.last() is some(last) {
    receipts_lose_at_most_their_rounding(other, state, payouts, who, debts[..debts.size - 1])

    // The same reason serves for the whole debt, and for the part that's due.
    a_payment_loses_at_most_its_rounding(other, state, payouts, last, last.amount.units)
    a_payment_loses_at_most_its_rounding(other, state, payouts, last, last.cents_due())
  }
}

proof fn a_total_is_cut(
  other: Settlement,
  state: State,
  payouts: [FinePayout],
  who: Int,
  debts: [Debt],
) {
  require pays_exactly(other, state, payouts) and 0 <= who < payouts.size

  claim other.paid_by(who, debts)
    == paid_by(who, state.payouts[who], debts) * other.scale
      - rounding_from(who, payouts, debts) * (other.scale / payouts[who].divisor)

  if debts.last() is some(last) {
    a_total_is_cut(other, state, payouts, who, debts[..debts.size - 1])
    a_recovery_is_cut(other, state, payouts, who, last.rank)
  }
}

proof fn exact_payouts_are_possible_for(
  other: Settlement,
  corrected: State,
  network: Network,
  payouts: [FinePayout],
  who: Int,
  position: Position,
) {
  require corrected.fits(network) and corrected.is_exactly_sustainable(network)
  require pays_exactly(other, corrected, payouts) and 0 <= who < payouts.size
  require other.price == corrected.price.units
    and other.units_sold(who) == corrected.sales(network, who)
  require is_corrected(position, corrected.positions[who], who, payouts, network.debts)

  claim other.is_possible_for(who, network, position)
  claim if corrected.payouts[who] is :in_full { other.covers_debts(who, network, position) }

  (debts, exact, after) = (network.debts, payouts[who], corrected.positions[who])
  a_recovery_is_cut(other, corrected, payouts, who, 1)
  a_total_is_cut(other, corrected, payouts, who, debts)
  receipts_lose_at_most_their_rounding(other, corrected, payouts, who, debts)

  given = after.cash
    + after.loan_book
    - position.cash
    - position.loan_book
    + most_rounding_to(who, payouts, debts)
  prove other.assets(who, network, position)
    >= (corrected.assets(network, who) - given) * other.scale
  prove other.paid_by(who, debts) <= other.assets(who, network, position)

  payout.paid_in_full(who, debts)
  needed = corrected.cash_gap(network, who)
  market.no_fewer_units_would_do(needed, network.institutions[who].holdings, other.price, 0)
  raised = worth(other.units_sold(who), other.price)
  if raised >= needed {
    prove raised * other.scale >= needed * other.scale
    prove other.covers_due(who, network, position)
  }
}

proof fn a_corrected_survivor_need_not_fail(
  corrected: State,
  network: Network,
  shock: Shock,
  payouts: [FinePayout],
  who: Int,
) {
  spec start = State.after(shock, network)

  require corrected.fits(network) and corrected.is_exactly_sustainable(network)
  require corrected.opening_price == start.opening_price and corrected.floor == start.floor
  require payouts.size == corrected.payouts.size and corrected.payouts.get(who) == :in_full
  require every each in 0..payouts.size {
    corrected.payouts[each] == payouts[each].rounded
      and is_corrected(
        start.positions[each],
        corrected.positions[each],
        each,
        payouts,
        network.debts,
      )
  }

  claim not must_fail(network, shock, who)

  everyone = range_list(0, network.institutions.size)
  scale = common_scale(payouts)
  the_scale_is_common(payouts, 0)
  prove every each in 0..payouts.size { scale % payouts[each].divisor == 0 } by {
    the_scale_is_common(payouts, each)
  }

  conduct = everyone.map(each => fine_conduct(payouts[each], scale, corrected.sales(network, each)))
  other = Settlement { scale, conduct, price: corrected.price.units }
  sum_same(everyone, each => other.units_sold(each), each => corrected.sales(network, each))
  prove every each in everyone { other.is_possible_for(each, network, start.positions[each]) } by {
    exact_payouts_are_possible_for(other, corrected, network, payouts, each, start.positions[each])
  }

  exact_payouts_are_possible_for(other, corrected, network, payouts, who, start.positions[who])
}
