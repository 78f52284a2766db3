// Why a larger shock or run, or a lower floor, never helps anyone.
part of clearing

pub proof fn survivors_survive_smaller_shocks(
  network: Network,
  scenario: Scenario,
  state: State,
  who: Int,
  smaller: Percent,
) {
  require state.fits(network)
    and state.starts_from(scenario, network)
    and state.is_sustainable(network)
  require state.payouts.get(who) == :in_full and smaller <= scenario.shock

  claim can_survive(network, Scenario { ..scenario, shock: smaller }, who)

  start = State.after(Scenario { ..scenario, shock: smaller }, network)
  richer = State { ..start, payouts: state.payouts, price: state.price }
  more_means_sustain_the_same(state, richer, network)
}

pub proof fn failures_fail_at_larger_shocks(
  network: Network,
  scenario: Scenario,
  state: State,
  who: Int,
  larger: Percent,
) {
  require state.fits(network) and state.starts_from(scenario, network) and state.is_best(network)
  require 0 <= who < network.institutions.size
    and state.is_short(network, who)
    and larger >= scenario.shock

  claim must_fail(network, Scenario { ..scenario, shock: larger }, who)

  failures_fail_with_less(network, Scenario { ..scenario, shock: larger }, state, who)
}

// Whoever is listed as failed can't cover its debts after a larger run, however the network
// settles.
pub proof fn a_larger_run_saves_nobody(
  network: Network,
  scenario: Scenario,
  who: Size,
  larger: Percent,
) {
  require larger >= scenario.run

  claim if clear(network, scenario) returns cleared and is_listed(cleared.failures, who) {
    must_fail(network, Scenario { ..scenario, run: larger }, who)
  }

  if clear(network, scenario) returns cleared and is_listed(cleared.failures, who) {
    worse = Scenario { ..scenario, run: larger }
    prove every each in 0..network.institutions.size {
      scenario.due_from(each, network.debts) <= worse.due_from(each, network.debts)
    }

    failures_fail_with_less(network, worse, cleared.state, who)
  }
}

// Whoever is listed as failed can't cover its debts with a lower floor either, however the network
// settles.
pub proof fn a_higher_floor_brings_down_nobody(
  network: Network,
  scenario: Scenario,
  who: Size,
  lower: Price,
) {
  require lower <= scenario.floor

  claim if clear(network, scenario) returns cleared and is_listed(cleared.failures, who) {
    must_fail(network, Scenario { ..scenario, floor: lower }, who)
  }

  if clear(network, scenario) returns cleared and is_listed(cleared.failures, who) {
    failures_fail_with_less(network, Scenario { ..scenario, floor: lower }, cleared.state, who)
  }
}

proof fn failures_fail_with_less(network: Network, worse: Scenario, state: State, who: Int) {
  require State.after(worse, network).starts_no_richer(state, network) and state.is_best(network)
  require 0 <= who < network.institutions.size and state.is_short(network, who)

  claim must_fail(network, worse, who)

  start = State.after(worse, network)
  prove every other: Settlement {
    if other.is_possible(network, start.positions, start.opening_price, start.floor) {
      not other.covers_debts(who, network, start.positions[who])
    }
  } by {
    more_means_allow_the_same(other, start, state, network)
    others_have_no_more(other, state, network, who)
  }
}

spec fn State.starts_no_richer(self, richer: State, network: Network) -> Bool {
  @fits(network)
    and richer.fits(network)
    and @opening_price <= richer.opening_price
    and @floor <= richer.floor
    and every who, position in @positions {
      position.cash <= richer.positions[who].cash
        and position.loan_book <= richer.positions[who].loan_book
        and position.due >= richer.positions[who].due
    }
}

proof fn more_means_sustain_the_same(poorer: State, richer: State, network: Network) {
  require poorer.starts_no_richer(richer, network) and poorer.is_sustainable(network)
  require poorer.payouts == richer.payouts and poorer.price == richer.price

  claim richer.is_sustainable(network)

  everyone = range_list(0, network.institutions.size)

  prove every who in everyone {
    richer.sales(network, who) <= poorer.sales(network, who) <= network.institutions[who].holdings
  } by {
    holdings = network.institutions[who].holdings
    market.no_fewer_units_would_do(poorer.cash_gap(network, who), holdings, poorer.price.units, 0)
  }

  fall = network.asset.fall_if_all_sold.units
  sold = everyone.sum(who => poorer.sales(network, who))
  market.a_higher_opening_stays_higher(
    poorer.opening_price.units, richer.opening_price.units, fall, sold, network.total_holdings,
  )
  market.more_sales_lower_the_price(
    richer.opening_price.units,
    fall,
    everyone.sum(who => richer.sales(network, who)),
    sold,
    network.total_holdings,
  )
}

proof fn more_means_allow_the_same(
  other: Settlement,
  poorer: State,
  richer: State,
  network: Network,
) {
  require poorer.starts_no_richer(richer, network)
  require other.is_possible(network, poorer.positions, poorer.opening_price, poorer.floor)

  claim other.is_possible(network, richer.positions, richer.opening_price, richer.floor)
}

// Until a debt goes unpaid, every amount is a whole number of ten-thousandths of a cent.
proof fn a_shock_leaves_no_tiny_gaps(state: State, scenario: Scenario, network: Network) {
  require state.fits(network) and state.starts_from(scenario, network)
  require every payout in state.payouts { payout is :in_full }

  claim every who in 0..network.institutions.size {
    if owed_by(who, network.debts) < whole / 10_000 and state.is_short(network, who) {
      not state.pays_within_means(network, who)
    }
  }

  prove every who in 0..network.institutions.size {
    if owed_by(who, network.debts) < whole / 10_000 and state.is_short(network, who) {
      not state.pays_within_means(network, who)
    }
  } by {
    payout.paid_in_full(who, network.debts)
    sum_scaled(
      network.debts,
      whole,
      debt => if debt.creditor == who { debt.amount.units } else { 0 },
      debt => if debt.creditor == who { state.paid_on(debt) } else { 0 },
    )
  }
}
