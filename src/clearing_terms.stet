// The terms that the claims about clearing use. They go by the network's list of debts, and not by
// the books that the code works from. Money is in parts of a cent, with `whole` parts to the cent.
part of clearing

spec fn is_listed_in_order(failures: [Failure]) -> Bool {
  every later in 0..failures.size {
    every earlier in 0..later {
      failures[earlier].institution != failures[later].institution
        and failures[earlier].round <= failures[later].round
    }
  }
}

spec fn is_listed(failures: [Failure], institution: Int) -> Bool {
  any failure in failures { failure.institution == institution }
}

spec fn lists_the_failed(failures: [Failure], payouts: [Payout]) -> Bool {
  (every failure in failures { failure.institution < payouts.size })
    and every who in 0..payouts.size { is_listed(failures, who) == (payouts[who] is not :in_full) }
}

pub spec fn State.fits(self, network: Network) -> Bool {
  @positions.size == network.institutions.size and @payouts.size == network.institutions.size
}

spec fn State.starts_from(self, scenario: Scenario, network: Network) -> Bool {
  @opening_price == scenario.opening_price(network)
    and @floor == scenario.floor
    and every who in 0..network.institutions.size { scenario.leaves(@positions[who], network, who) }
}

// The institution's cash, loan book, receipts and holdings.
spec fn State.assets(self, network: Network, who: Int) -> Int {
  @positions[who].cash
    + @positions[who].loan_book
    + @receipts(network, who)
    + worth(network.institutions[who].holdings, @price.units)
}

spec fn State.receipts(self, network: Network, who: Int) -> Int {
  network.debts.sum(debt => if debt.creditor == who { @paid_on(debt) } else { 0 })
}

spec fn State.paid_on(self, debt: Debt) -> Int {
  debt.amount.units * @recovery(debt.debtor, debt.rank)
}

spec fn State.recovery(self, debtor: Int, rank: Rank) -> Int {
  payout = @payouts.get(debtor) else return 0
  payout.recovery(rank)
}

// What the institution has to raise for what's due now.
spec fn State.cash_gap(self, network: Network, who: Int) -> Int {
  @positions[who].due.units * whole - @positions[who].cash - @receipts_now(network, who)
}

spec fn State.receipts_now(self, network: Network, who: Int) -> Int {
  network.debts.sum(debt => if debt.creditor == who { @paid_now_on(debt) } else { 0 })
}

spec fn State.paid_now_on(self, debt: Debt) -> Int {
  debt.cents_due() * @recovery(debt.debtor, debt.rank)
}

spec fn State.is_short(self, network: Network, who: Int) -> Bool {
  @assets(network, who) < owed_by(who, network.debts) * whole
}

// This allows for rounding, by one part in `whole` of what's owed.
spec fn State.pays_within_means(self, network: Network, who: Int) -> Bool {
  paid_by(who, @payouts[who], network.debts) <= @assets(network, who) + owed_by(who, network.debts)
}

// This allows for rounding, by one part in `whole` of what the institution is owed.
spec fn State.pays_all_it_has(self, network: Network, who: Int) -> Bool {
  paid_by(who, @payouts[who], network.debts) >= @assets(network, who) - owed_to(who, network.debts)
}

spec fn leaves_unpaid(payout: Payout, network: Network, who: Int) -> Bool {
  paid_by(who, payout, network.debts) < owed_by(who, network.debts) * whole
}

// A payout that's partial at a rank where nothing is owed could still pay every debt.
spec fn State.defaults_are_real(self, network: Network) -> Bool {
  every who, payout in @payouts { payout is :in_full or leaves_unpaid(payout, network, who) }
}

// One that has failed sells all that it holds, and any other the fewest units that cover what
// it has due now.
spec fn State.sales(self, network: Network, who: Int) -> Int {
  holdings = network.institutions[who].holdings
  if @payouts[who] is not :in_full { return holdings }

  units_needed(@cash_gap(network, who), holdings, @price.units)
}

// The price that the forced sales lead to, in millionths.
spec fn State.market_price(self, network: Network) -> Int {
  sold = range_list(0, network.institutions.size).sum(who => @sales(network, who))
  held = network.institutions.sum(institution => institution.holdings)
  sale_price(@opening_price.units, network.asset.fall_if_all_sold.units, sold, held, @floor.units)
}

// However the network could settle after the same shock, the price would be no higher, and no debt
// would be paid any more.
spec fn State.is_best(self, network: Network) -> Bool {
  every other: Settlement {
    if other.is_possible(network, @positions, @opening_price, @floor) {
      @is_as_good_as(other, network)
    }
  }
}

spec fn State.is_as_good_as(self, other: Settlement, network: Network) -> Bool {
  other.price <= @price.units
    and every debt in network.debts { other.paid_on(debt) <= @paid_on(debt) * other.scale }
}

spec fn State.is_at_most(self, earlier: State) -> Bool {
  @positions == earlier.positions
    and @opening_price == earlier.opening_price
    and @floor == earlier.floor
    and @price <= earlier.price
    and @payouts.size == earlier.payouts.size
    and every who in 0..@payouts.size { not earlier.payouts[who].is_below(@payouts[who]) }
}

// With every debt to it paid, the institution covers all that it owes at the price that its own
// sale alone leads to.
spec fn State.survives_alone(self, network: Network, who: Int) -> Bool {
  position = @positions[who]
  net_debt = (owed_by(who, network.debts) - owed_to(who, network.debts)) * whole
  needed = (position.due.units - due_to(who, network.debts)) * whole - position.cash
  holdings = network.institutions[who].holdings
  held = network.institutions.sum(institution => institution.holdings)
  fall = network.asset.fall_if_all_sold.units
  any units in 0..=holdings {
    is_lone_sale(units, needed, holdings, @opening_price.units, fall, held, @floor.units)
      and worth(holdings, sale_price(@opening_price.units, fall, units, held, @floor.units))
        >= net_debt - position.cash - position.loan_book
  }
}

spec fn is_classed_by(shocked: State, network: Network, failures: [Failure]) -> Bool {
  every failure in failures {
    (failure.cause == :contagion) == shocked.survives_alone(network, failure.institution)
  }
}

spec fn is_in_round_1(failures: [Failure], who: Int) -> Bool {
  any failure in failures { failure.institution == who and failure.round == 1 }
}

spec fn is_first_judged_by(shocked: State, network: Network, failures: [Failure]) -> Bool {
  every who in 0..network.institutions.size {
    if is_in_round_1(failures, who) {
      shocked.is_short(network, who)
    } else {
      shocked.pays_within_means(network, who)
    }
  }
}

// After this shock, the network can settle with the institution paying in full. This allows for
// rounding, as `pays_within_means` does.
pub spec fn can_survive(network: Network, scenario: Scenario, who: Int) -> Bool {
  any state: State {
    state.fits(network)
      and state.starts_from(scenario, network)
      and state.is_sustainable(network)
      and state.payouts.get(who) == :in_full
  }
}

spec fn State.is_sustainable(self, network: Network) -> Bool {
  @price.units <= @market_price(network)
    and every who in 0..network.institutions.size { @pays_within_means(network, who) }
}

// The same, with no allowance for rounding.
spec fn State.is_exactly_sustainable(self, network: Network) -> Bool {
  @price.units <= @market_price(network) and every who in 0..network.institutions.size {
    paid_by(who, @payouts[who], network.debts) <= @assets(network, who)
  }
}

// After this shock, the institution can't cover its debts however the network settles.
pub spec fn must_fail(network: Network, scenario: Scenario, who: Int) -> Bool {
  start = State.after(scenario, network)
  0 <= who < network.institutions.size and every other: Settlement {
    if other.is_possible(network, start.positions, start.opening_price, start.floor) {
      not other.covers_debts(who, network, start.positions[who])
    }
  }
}
