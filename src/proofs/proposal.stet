// Why a proposal that passes its check is a way in which the network could settle.
part of clearing

// What the check finds. The state has the same payouts, rounded.
spec fn State.sustains(self, network: Network, payouts: [FinePayout]) -> Bool {
  sold = range_list(0, network.institutions.size).sum(who => @fine_sales(network, payouts, who))
  fall = network.asset.fall_if_all_sold.units
  @price.units <= sale_price(@opening_price.units, fall, sold, network.total_holdings, @floor.units)
    and every who in 0..network.institutions.size { @affords(network, payouts, who) }
}

spec fn State.affords(self, network: Network, payouts: [FinePayout], who: Int) -> Bool {
  paid_by(who, @payouts[who], network.debts)
      - rounding_from(who, payouts, network.debts) / payouts[who].divisor
    <= @assets(network, who) - most_rounding_to(who, payouts, network.debts)
}

spec fn State.fine_sales(self, network: Network, payouts: [FinePayout], who: Int) -> Int {
  holdings = network.institutions[who].holdings
  if @payouts[who] is not :in_full { return holdings }

  needed = @cash_gap(network, who) + most_rounding_now_to(who, payouts, network.debts)
  units_needed(needed, holdings, @price.units)
}

// Rounding up adds no more to a payout than is allowed for, and only lessens the sales.
proof fn rounding_up_stays_sustainable(state: State, network: Network, payouts: [FinePayout]) {
  require state.fits(network) and payouts.size == state.payouts.size
  require state.sustains(network, payouts)

  claim state.is_sustainable(network)

  everyone = range_list(0, network.institutions.size)
  prove every who in everyone {
    state.pays_within_means(network, who)
      and state.sales(network, who) <= state.fine_sales(network, payouts, who)
  } by {
    rounding_is_within_a_part(who, payouts, network.debts)
    holdings = network.institutions[who].holdings
    needed = state.cash_gap(network, who)
    more = needed + most_rounding_now_to(who, payouts, network.debts)
    market.no_fewer_units_would_do(
      needed,
      holdings,
      state.price.units,
      units_needed(more, holdings, state.price.units),
    )
  }
}

proof fn rounding_is_within_a_part(who: Int, payouts: [FinePayout], debts: [Debt]) {
  require 0 <= who < payouts.size

  claim 0 <= rounding_from(who, payouts, debts) <= owed_by(who, debts) * payouts[who].divisor
  claim most_rounding_to(who, payouts, debts) >= 0
  claim most_rounding_now_to(who, payouts, debts) >= 0

  if debts.size > 0 {
    rounding_is_within_a_part(who, payouts, debts[..debts.size - 1])
  }
}

// At a scale that's a multiple of the divisor, the recovery is lower by a whole number.
spec fn fine_conduct(payout: FinePayout, scale: Int, units_sold: Int) -> Conduct {
  conduct = conduct_of(payout.rounded, units_sold)
  cut = payout.rounding * (scale / payout.divisor)
  Conduct { ..conduct, fraction: conduct.fraction * scale - cut }
}

spec fn common_scale(payouts: [FinePayout]) -> Int {
  last = payouts.last() else return 1
  common_scale(payouts[..payouts.size - 1]) * last.divisor
}

proof fn the_scale_is_common(payouts: [FinePayout], who: Int) {
  claim common_scale(payouts) >= 1
  claim if 0 <= who < payouts.size { common_scale(payouts) % payouts[who].divisor == 0 }

  if payouts.size > 0 { the_scale_is_common(payouts[..payouts.size - 1], who) }
}

// The settlement pays just what the fine payouts do, and the state has them rounded.
spec fn pays_exactly(other: Settlement, state: State, payouts: [FinePayout]) -> Bool {
  other.scale >= 1
    and other.conduct.size == payouts.size == state.payouts.size
    and every who, payout in payouts {
      other.scale % payout.divisor == 0
        and state.payouts[who] == payout.rounded
        and other.conduct[who] == fine_conduct(payout, other.scale, other.units_sold(who))
    }
}

proof fn a_recovery_is_cut(
  other: Settlement,
  state: State,
  payouts: [FinePayout],
  who: Int,
  rank: Rank,
) {
  require pays_exactly(other, state, payouts) and 0 <= who < payouts.size

  spec step = other.scale / payouts[who].divisor
  claim step * payouts[who].divisor == other.scale
  claim 0 <= other.conduct[who].fraction <= whole * other.scale
  claim other.recovery(who, rank)
    == state.recovery(who, rank) * other.scale - payouts[who].rounding_at(rank) * step
}

proof fn a_payment_loses_at_most_its_rounding(
  other: Settlement,
  state: State,
  payouts: [FinePayout],
  debt: Debt,
  cents: Int,
) {
  require pays_exactly(other, state, payouts) and debt.debtor < payouts.size and cents >= 0

  claim cents * other.recovery(debt.debtor, debt.rank)
    >= (
      cents * state.recovery(debt.debtor, debt.rank)
        - most_rounding_of(payouts, debt.debtor, cents, debt.rank)
    ) * other.scale
}

proof fn receipts_lose_at_most_their_rounding(
  other: Settlement,
  state: State,
  payouts: [FinePayout],
  who: Int,
  debts: [Debt],
) {
  require pays_exactly(other, state, payouts) and every debt in debts { debt.debtor < payouts.size }

  spec all = debts.sum(debt => if debt.creditor == who { state.paid_on(debt) } else { 0 })
  spec now = debts.sum(debt => if debt.creditor == who { state.paid_now_on(debt) } else { 0 })
  claim other.paid_to(who, debts) >= (all - most_rounding_to(who, payouts, debts)) * other.scale
  claim other.paid_now_to(who, debts)
    >= (now - most_rounding_now_to(who, payouts, debts)) * other.scale

  if debts.last() is some(last) {
    receipts_lose_at_most_their_rounding(other, state, payouts, who, debts[..debts.size - 1])

    // The same reason serves for the whole debt, and for the part that's due.
    a_payment_loses_at_most_its_rounding(other, state, payouts, last, last.amount.units)
    a_payment_loses_at_most_its_rounding(other, state, payouts, last, last.cents_due())
  }
}

proof fn a_total_is_cut(
  other: Settlement,
  state: State,
  payouts: [FinePayout],
  who: Int,
  debts: [Debt],
) {
  require pays_exactly(other, state, payouts) and 0 <= who < payouts.size

  claim other.paid_by(who, debts)
    == paid_by(who, state.payouts[who], debts) * other.scale
      - rounding_from(who, payouts, debts) * (other.scale / payouts[who].divisor)

  if debts.last() is some(last) {
    a_total_is_cut(other, state, payouts, who, debts[..debts.size - 1])
    a_recovery_is_cut(other, state, payouts, who, last.rank)
  }
}

proof fn fine_payouts_are_possible_for(
  other: Settlement,
  state: State,
  network: Network,
  payouts: [FinePayout],
  who: Int,
) {
  require state.fits(network) and pays_exactly(other, state, payouts) and 0 <= who < payouts.size
  require state.affords(network, payouts, who)
  require other.price == state.price.units
    and other.units_sold(who) == state.fine_sales(network, payouts, who)

  spec position = state.positions[who]
  claim other.is_possible_for(who, network, position)
  claim if state.payouts[who] is :in_full { other.covers_debts(who, network, position) }

  debts = network.debts
  a_recovery_is_cut(other, state, payouts, who, 1)
  a_total_is_cut(other, state, payouts, who, debts)
  receipts_lose_at_most_their_rounding(other, state, payouts, who, debts)
  rounding_is_within_a_part(who, payouts, debts)

  (rounding, divisor) = (rounding_from(who, payouts, debts), payouts[who].divisor)
  prove rounding / divisor * other.scale <= rounding * (other.scale / divisor)
  prove other.assets(who, network, position)
    >= (state.assets(network, who) - most_rounding_to(who, payouts, debts)) * other.scale
  prove other.paid_by(who, debts) <= other.assets(who, network, position)

  if state.payouts[who] is :in_full {
    payout.paid_in_full(who, debts)
    prove rounding == 0
    prove other.covers_debts(who, network, position)
  }

  needed = state.cash_gap(network, who) + most_rounding_now_to(who, payouts, debts)
  market.no_fewer_units_would_do(needed, network.institutions[who].holdings, other.price, 0)
  raised = worth(other.units_sold(who), other.price)
  if raised >= needed {
    prove raised * other.scale >= needed * other.scale
    prove other.covers_due(who, network, position)
  }
}

proof fn an_exact_survivor_need_not_fail(
  state: State,
  network: Network,
  scenario: Scenario,
  payouts: [FinePayout],
  who: Int,
) {
  require state.fits(network) and state.starts_from(scenario, network)
  require payouts.size == state.payouts.size and state.payouts.get(who) == :in_full
  require every each in 0..payouts.size { state.payouts[each] == payouts[each].rounded }
  require state.sustains(network, payouts)

  claim not must_fail(network, scenario, who)

  prove state.positions == State.after(scenario, network).positions

  everyone = range_list(0, network.institutions.size)
  scale = common_scale(payouts)
  the_scale_is_common(payouts, 0)
  prove every each in 0..payouts.size { scale % payouts[each].divisor == 0 } by {
    the_scale_is_common(payouts, each)
  }

  conduct = everyone.map(
    each => fine_conduct(payouts[each], scale, state.fine_sales(network, payouts, each))
  )
  other = Settlement { scale, conduct, price: state.price.units }
  sum_same(
    everyone,
    each => other.units_sold(each),
    each => state.fine_sales(network, payouts, each),
  )
  prove every each in everyone { other.is_possible_for(each, network, state.positions[each]) } by {
    fine_payouts_are_possible_for(other, state, network, payouts, each)
  }

  fine_payouts_are_possible_for(other, state, network, payouts, who)
}
