// Iterates repayments and forced sales down to the clearing equilibrium.
//
// Everyone starts out paying in full at the shocked price. Each round finds those who can't, and
// then lowers the payouts of all who have failed, and the price, until they agree with each other.
// Nothing ever goes back up, so this stops at the best equilibrium there is.
part capital, clearing_terms, jump, proposal, sure_survival, trial
part proofs/clearing, proofs/best, proofs/jump, proofs/proposal, proofs/shocks

import ./accounts { lost_by }
import ./amounts { Amount, Money, Percent, Price, Rank, Units }
import ./fine_payout {
  FinePayout, most_rounding_now_to, most_rounding_of, most_rounding_received, most_rounding_to,
  rounding_from, rounding_in, rounding_paid, rounding_received, rounding_to,
}
import ./market { is_lone_sale, sale_price, units_needed, worth }
import ./network {
  Debt, Network, Tranche, due_to, owed_by, owed_to, receivables_add_up, total_owed,
}
import ./payout {
  Funds, PartialRecovery, Payout, affordable, funds_of, most_rounding, paid_by, round_down,
  round_up, whole,
}
import ./scenario { Position, Scenario }
import ./settlement { Conduct, Settlement }
import ./shortcut { Shortcut }

// A failure is direct if it would happen with every debt to the institution paid, and nobody else
// selling.
pub type Cause = direct | contagion

pub data Failure {
  institution: Size,
  round: Int,
  cause: Cause,
  price: Price,  // The asset's price as the round began.
}

// The lists have an item for each institution.
pub data State {
  positions: List<Position>,
  payouts: List<Payout>,
  opening_price: Price,
  floor: Price,
  price: Price,
}

pub data Equilibrium { state: State, failures: List<Failure> }

pub fn Equilibrium.failure_of(self, institution: Size) -> Failure? {
  claim (result is not none) == is_listed(@failures, institution)
  claim if result is some(failure) {
    failure.institution == institution and @failures.has(failure)
  }

  @failures.first_where(failure => failure.institution == institution)
}

pub fn clear(network: Network, scenario: Scenario) -> Equilibrium {
  // Each failure is listed once, and the list is in the order of the rounds.
  claim is_listed_in_order(result.failures)

  // Whoever fails in any round is still failed at the end, and everyone else pays in full.
  claim lists_the_failed(result.failures, result.state.payouts)
  claim result.state.fits(network) and result.state.starts_from(scenario, network)

  // A failure is contagion just when it takes somebody else's default or sales to bring it about.
  claim is_classed_by(State.after(scenario, network), network, result.failures)

  // A failure is in round 1 only if the shock leaves the institution short with every debt to it
  // paid, and nothing sold. Every other institution could pay at that point.
  claim is_first_judged_by(State.after(scenario, network), network, result.failures)

  // Rounding can't hide such a failure of an institution that owes less than a trillion.
  claim every who in 0..network.institutions.size {
    if owed_by(who, network.debts) < 100_000_000_000_000 {
      is_in_round_1(result.failures, who) == State.after(scenario, network).is_short(network, who)
    }
  }

  // At the end, nobody pays more than it has, and nobody who has failed could pay in full.
  claim every who in 0..network.institutions.size { result.state.pays_within_means(network, who) }
  claim every failure in result.failures { result.state.is_short(network, failure.institution) }

  // Everyone who's listed leaves something unpaid.
  claim result.state.defaults_are_real(network)

  // Those who have failed pay all that they have.
  claim every failure in result.failures {
    result.state.pays_all_it_has(network, failure.institution)
  }

  // The price is the one that the forced sales lead to.
  claim result.state.price.units == result.state.market_price(network)

  // Sales never take the price below the floor, and the floor never undoes any of the shock.
  spec opening = scenario.opening_price(network)
  claim min(scenario.floor, opening) <= result.state.price <= opening

  // No equilibrium is better for anyone, even in exact fractions.
  claim result.state.is_best(network)

  shocked = State.after(scenario, network)
  proof a_shock_leaves_no_tiny_gaps(shocked, scenario, network)
  shocked.cascade(network)
}

// Runs the rounds, from a state in which every debt is paid and nothing has been sold.
fn State.cascade(self, network: Network) -> Equilibrium {
  proved require @fits(network) and @price == @opening_price
  proved require every payout in @payouts { payout is :in_full }
  claim is_listed_in_order(result.failures) and is_first_judged_by(self, network, result.failures)
  claim lists_the_failed(result.failures, result.state.payouts)
  claim is_classed_by(self, network, result.failures)
  claim result.state.is_at_most(self) and result.state.is_not_too_low(network)
  claim result.state.is_sustainable(network) and result.state.defaults_are_real(network)

  var state = copy self, failures = List<Failure>(), round = 1
  proof nothing_starts_too_low(state, network)
  loop {
    invariant if round == 1 { state == self and failures.is_empty() }
    invariant if round > 1 { is_first_judged_by(self, network, failures) }

    // A cause goes by the state that the shock left, whichever round it's found in.
    invariant is_classed_by(self, network, failures)

    // The state only falls, and each round leaves those who have failed paying what they have.
    invariant state.is_at_most(self) and state.is_not_too_low(network)
    invariant every failure in failures { state.pays_within_means(network, failure.institution) }

    // Every round begins with each failure so far listed once.
    invariant is_listed_in_order(failures) and lists_the_failed(failures, state.payouts)

    // Round 1 may have no failures and still be followed by a fire sale.
    failed_before = failures.size
    spec before = state
    state.add_failures(network, round, edit failures)
    if failures.size == failed_before and round > 1 { return Equilibrium { state, failures } }

    proof a_step_is_not_too_low(before, state, network)
    spec unsettled = state
    state.settle(network, failures.map(failure => failure.institution))
    proof defaults_stay_real(unsettled, state, network)
    round += 1
  }
}

fn State.after(scenario: Scenario, network: Network) -> State {
  // Every debt is paid, and no sale has moved the price yet.
  claim every payout in result.payouts { payout is :in_full }
  claim result.price == result.opening_price
  claim result.fits(network) and result.starts_from(scenario, network)

  count = network.institutions.size
  price = scenario.opening_price(network)
  State {
    positions: scenario.positions(network),
    payouts: List.filled(count, Payout.in_full),
    opening_price: price,
    floor: scenario.floor,
    price,
  }
}

// Lists those who can no longer pay in full. They're all judged before any of their payouts is
// lowered, so the order of the institutions doesn't matter.
fn State.add_failures(edit self, network: Network, round: Int, edit failures: List<Failure>) {
  proved require is_listed_in_order(failures)
    and every failure in failures { failure.round < round }
  proved require @fits(network) and lists_the_failed(failures, @payouts)
  claim is_listed_in_order(failures) and every failure in failures { failure.round <= round }
  claim lists_the_failed(failures, @payouts)

  // The set of failed institutions only grows.
  claim (old failures).is_prefix_of(failures)
  claim @follows(old self, network)
  claim if (old self).defaults_are_real(network) { @defaults_are_real(network) }
  claim if failures.size == old failures.size { self == old self }
  claim every failure in failures[old failures.size..] {
    failure.round == round and (old self).is_short(network, failure.institution)
  }

  claim is_classed_by(old self, network, failures[old failures.size..])
  claim every who in 0..@payouts.size {
    @payouts[who] is not :in_full or (old self).pays_within_means(network, who)
  }

  limits = List.filled_by(@payouts.size, institution => @can_afford(network, institution))
  for institution, limit in limits {
    invariant is_listed_in_order(failures) and every failure in failures { failure.round <= round }
    invariant lists_the_failed(failures, @payouts)

    if @payouts[institution] is :in_full and @lower_payout(institution, limit) {
      cause = @cause_of_failure(network, institution)
      failures.push(Failure { institution, round, cause, price: @price })
    }
  }
}

// This goes by what the shock left, so it's the same in any round.
fn State.cause_of_failure(self, network: Network, institution: Size) -> Cause {
  proved require @fits(network)
  claim (result == :contagion) == @survives_alone(network, institution)

  book = network.books[institution]
  proof receivables_add_up(network, institution, receivable => receivable.amount.units)
  proof receivables_add_up(network, institution, receivable => receivable.due.units)
  owed = total_owed(book.tranches).units
  lent = book.receivables.sum(receivable => receivable.amount.units)
  received_now = book.receivables.sum(receivable => receivable.due.units)
  position = @positions[institution]
  holdings = network.institutions[institution].holdings
  price = market.price_after_raising(
    i128(position.due.units - received_now) * whole - position.cash,
    holdings,
    @opening_price,
    network.asset.fall_if_all_sold,
    network.total_holdings,
    @floor,
  )

  own_assets = position.cash + position.loan_book + market.value_of(holdings, price)
  if own_assets >= i128(owed - lent) * whole { :contagion } else { :direct }
}

// Lowers these failed debtors' payouts and the price, until a whole pass changes nothing.
fn State.settle(edit self, network: Network, debtors: [Size]) {
  proved require @fits(network) and @is_not_too_low(network)
  proved require every who in debtors { who < @payouts.size and @payouts[who] is not :in_full }
  claim @is_at_most(old self) and @is_not_too_low(network)
  claim every who in 0..@payouts.size {
    (@payouts[who] is :in_full) == ((old @payouts)[who] is :in_full)
  }

  claim @price.units == @market_price(network)
  claim every who in debtors { @pays_within_means(network, who) }

  var shortcut = Shortcut()
  loop {
    var has_moved = false
    for at, institution in debtors {
      invariant @is_at_most(old self) and @is_not_too_low(network)
      invariant has_moved or every who in debtors[..at] { @pays_within_means(network, who) }

      spec before = self
      if @lower_payout(institution, @can_afford(network, institution)) {
        has_moved = true
        shortcut.note_move(institution)
        proof a_step_is_not_too_low(before, self, network)
      }
    }

    spec paid = self
    price = @price_after_sales(network)
    if price < @price { @price = price } else if not has_moved { return }
    proof a_step_is_not_too_low(paid, self, network)

    limits = shortcut.after_pass(network, @payouts, institution => @funds(network, institution))
    if limits is some(proposed) { _ = @jump_to(network, proposed) }
  }
}

// Returns false if the payout was already that low.
fn State.lower_payout(edit self, institution: Size, limit: Payout) -> Bool {
  if not limit.is_below(@payouts[institution]) { return false }
  @payouts[institution] = limit
  true
}

// Returns what the institution has due now, less its cash and what its debtors pay it now.
fn State.cash_needed(self, network: Network, institution: Size) -> Funds {
  proved require @fits(network)
  claim result == @cash_gap(network, institution)

  position = @positions[institution]
  receivables = network.books[institution].receivables
  proof receivables_add_up(
    network,
    institution,
    receivable => receivable.due.units * @recovery(receivable.debtor, receivable.rank),
  )
  received = receivables.sum(
    receivable => @payouts[receivable.debtor].recovered(receivable.due, receivable.rank)
  )
  funds_of(position.due) - position.cash - received
}

// Returns all that the institution has for its creditors, with its holdings at the current price.
fn State.funds(self, network: Network, institution: Size) -> Funds {
  proved require @fits(network)
  claim result == @assets(network, institution)

  position = @positions[institution]
  receivables = network.books[institution].receivables
  proof receivables_add_up(
    network,
    institution,
    receivable => receivable.amount.units * @recovery(receivable.debtor, receivable.rank),
  )
  received = receivables.sum(
    receivable => @payouts[receivable.debtor].recovered(receivable.amount, receivable.rank)
  )
  holdings = network.institutions[institution].holdings
  position.cash + position.loan_book + received + market.value_of(holdings, @price)
}

fn State.can_afford(self, network: Network, institution: Size) -> Payout {
  proved require @fits(network)
  claim result is :in_full or @is_used_up_by(result, network, institution)
  claim result is :in_full or leaves_unpaid(result, network, institution)
  claim if institution < @payouts.size and not result.is_below(@payouts[institution]) {
    @pays_within_means(network, institution)
  }

  tranches = network.books[institution].tranches
  limit = affordable(tranches, @funds(network, institution))
  proof payout.a_lower_payout_costs_no_more(@payouts[institution], limit, tranches)
  proof payout.cost_is_paid_on_the_debts(network, institution, @payouts[institution])
  limit
}

pub fn State.units_sold(self, network: Network, institution: Size) -> Units {
  proved require @fits(network)
  claim result == @sales(network, institution)

  holdings = network.institutions[institution].holdings
  if @payouts[institution] is not :in_full { return holdings }

  market.units_to_sell(@cash_needed(network, institution), holdings, @price)
}

fn State.price_after_sales(self, network: Network) -> Price {
  proved require @fits(network)
  claim result.units == @market_price(network)

  var sold = 0
  for institution in 0..@payouts.size { sold += @units_sold(network, institution) }

  fall = network.asset.fall_if_all_sold
  market.price_after_sales(@opening_price, fall, sold, network.total_holdings, @floor)
}
