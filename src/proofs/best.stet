// Why plain iteration stays above every way in which the network could settle.
part of clearing

spec fn State.is_above(self, other: Settlement, network: Network) -> Bool {
  @fits(network)
    and other.is_possible(network, @positions, @opening_price, @floor)
    and @is_as_good_as(other, network)
}

// No settlement pays more than in full, and its sales can only lower the price.
proof fn the_start_is_above(other: Settlement, state: State, network: Network) {
  require state.fits(network) and state.price == state.opening_price
  require every payout in state.payouts { payout is :in_full }
  require other.is_possible(network, state.positions, state.opening_price, state.floor)

  claim state.is_as_good_as(other, network)

  everyone = range_list(0, network.institutions.size)
  market.more_sales_lower_the_price(
    state.opening_price.units,
    network.asset.fall_if_all_sold.units,
    0,
    everyone.sum(who => other.units_sold(who)),
    network.total_holdings,
  )
}

proof fn a_step_stays_above(other: Settlement, earlier: State, later: State, network: Network) {
  require earlier.is_above(other, network) and earlier.is_not_too_low(network)
  require later.follows(earlier, network)

  claim later.is_as_good_as(other, network)

  others_sell_no_less(other, earlier, network)
  prove every debt in network.debts {
    if later.payouts[debt.debtor] != earlier.payouts[debt.debtor] {
      other.paid_on(debt) <= later.paid_on(debt) * other.scale
    }
  } by {
    others_have_no_more(other, earlier, network, debt.debtor)
    a_smaller_total_pays_no_debt_more(other, later, network, debt)
  }
}

proof fn others_have_no_more(other: Settlement, state: State, network: Network, who: Int) {
  require state.is_above(other, network) and 0 <= who < network.institutions.size

  claim other.assets(who, network, state.positions[who]) <= state.assets(network, who) * other.scale

  sum_scaled(
    network.debts,
    other.scale,
    debt => if debt.creditor == who { state.paid_on(debt) } else { 0 },
    debt => if debt.creditor == who { state.paid_on(debt) * other.scale } else { 0 },
  )
  prove other.paid_to(who, network.debts) <= state.receipts(network, who) * other.scale
}

proof fn others_get_no_more_now(other: Settlement, state: State, network: Network, who: Int) {
  require state.is_above(other, network)

  claim other.paid_now_to(who, network.debts) <= state.receipts_now(network, who) * other.scale

  prove every debt in network.debts {
    other.paid_now_on(debt) <= state.paid_now_on(debt) * other.scale
  } by {
    prove debt.amount == 0
      or other.recovery(debt.debtor, debt.rank)
        <= state.recovery(debt.debtor, debt.rank) * other.scale
  }

  sum_scaled(
    network.debts,
    other.scale,
    debt => if debt.creditor == who { state.paid_now_on(debt) } else { 0 },
    debt => if debt.creditor == who { state.paid_now_on(debt) * other.scale } else { 0 },
  )
}

// Both pay rank by rank, so one that pays more on any debt pays no less on the rest.
proof fn a_smaller_total_pays_no_debt_more(
  other: Settlement,
  state: State,
  network: Network,
  debt: Debt,
) {
  require state.fits(network)
    and other.is_possible(network, state.positions, state.opening_price, state.floor)
    and network.debts.has(debt)
  require other.paid_by(debt.debtor, network.debts)
    <= paid_by(debt.debtor, state.payouts[debt.debtor], network.debts) * other.scale

  claim other.paid_on(debt) <= state.paid_on(debt) * other.scale

  who = debt.debtor
  payout = state.payouts[who]
  if other.recovery(who, debt.rank) > payout.recovery(debt.rank) * other.scale {
    prove every each in network.debts {
      if each.debtor == who { other.paid_on(each) >= state.paid_on(each) * other.scale }
    } by {
      prove other.recovery(who, each.rank) >= payout.recovery(each.rank) * other.scale
    }

    sum_scaled(
      network.debts,
      other.scale,
      each => if each.debtor == who { each.amount.units * payout.recovery(each.rank) } else { 0 },
      each => if each.debtor == who { state.paid_on(each) * other.scale } else { 0 },
    )
    one_larger_term(
      network.debts,
      network.debts.find(debt) else 0,
      each => if each.debtor == who { state.paid_on(each) * other.scale } else { 0 },
      each => if each.debtor == who { other.paid_on(each) } else { 0 },
    )
  }
}

proof fn one_larger_term<T: Exact>(items: [T], at: Int, low: fn(T) -> Int, high: fn(T) -> Int) {
  require 0 <= at < items.size and every each in items { low(each) <= high(each) }

  claim items.sum(high) - items.sum(low) >= high(items[at]) - low(items[at])
}

proof fn others_sell_no_less(other: Settlement, state: State, network: Network) {
  require state.is_above(other, network) and state.is_not_too_low(network)

  claim other.price <= state.market_price(network)

  everyone = range_list(0, network.institutions.size)
  prove every who in everyone { state.sales(network, who) <= other.units_sold(who) } by {
    each_sells_no_less(other, state, network, who)
  }
}

proof fn each_sells_no_less(other: Settlement, state: State, network: Network, who: Int) {
  require state.is_above(other, network) and 0 <= who < network.institutions.size
  require state.payouts[who] is :in_full or state.is_short(network, who)

  claim state.sales(network, who) <= other.units_sold(who)

  holdings = network.institutions[who].holdings
  sold = other.units_sold(who)
  needed = state.cash_gap(network, who)
  others_have_no_more(other, state, network, who)
  others_get_no_more_now(other, state, network, who)
  prove sold == holdings or worth(sold, state.price.units) >= needed
}

// `is_best` would say nothing if a slip ruled out every Settlement. So any state in which nobody
// pays more than it has, with no allowance for rounding, has to be one.
pub proof fn settlements_include_exact_states(state: State, network: Network) {
  require state.fits(network) and state.is_exactly_sustainable(network)

  claim any other: Settlement {
    other.is_possible(network, state.positions, state.opening_price, state.floor)
      and other.scale == 1
      and other.price == state.price.units
      and every debt in network.debts { other.paid_on(debt) == state.paid_on(debt) }
  }

  everyone = range_list(0, network.institutions.size)
  conduct = everyone.map(who => conduct_of(state.payouts[who], state.sales(network, who)))
  other = Settlement { scale: 1, conduct, price: state.price.units }
  prove every debt in network.debts { other.paid_on(debt) == state.paid_on(debt) }
  sum_same(everyone, who => other.units_sold(who), who => state.sales(network, who))
  prove every who in everyone { other.is_possible_for(who, network, state.positions[who]) } by {
    prove other.paid_by(who, network.debts) == paid_by(who, state.payouts[who], network.debts)
    payout.paid_in_full(who, network.debts)
    prove other.assets(who, network, state.positions[who]) == state.assets(network, who)
    prove other.paid_now_to(who, network.debts) == state.receipts_now(network, who)
    needed = state.cash_gap(network, who)
    market.no_fewer_units_would_do(needed, network.institutions[who].holdings, state.price.units, 0)
  }
}

spec fn conduct_of(payout: Payout, units_sold: Int) -> Conduct {
  match payout {
    :in_full => Conduct { rank: Int.max_value(), fraction: whole, units_sold }
    :partial(rank, fraction) => Conduct { rank, fraction, units_sold }
  }
}
