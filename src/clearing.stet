// Iterates repayments and forced sales down to the clearing equilibrium.
//
// Everyone starts out paying in full at the shocked price. Each round finds those who can't, and
// then lowers the payouts of all who have failed, and the price, until they agree with each other.
// Nothing ever goes back up, so this stops at the best equilibrium there is.
import ./amounts { Price, Units }
import ./market
import ./network { Network }
import ./payout { Funds, Payout, affordable, funds_of }
import ./shock { Shock }
import ./shortcut { Shortcut }

pub type Cause = direct | contagion

pub data Failure {
  institution: Size,
  round: Int,
  price: Price,  // The asset's price as the round began.
}

// Round 1 is judged before any debt goes unpaid or anything is sold.
pub fn Failure.cause(self) -> Cause {
  if @round == 1 { :direct } else { :contagion }
}

// The lists have an item for each institution.
pub data State {
  cash: List<Funds>,  // What the shock has left.
  payouts: List<Payout>,
  opening_price: Price,
  price: Price,
}

pub data Equilibrium { state: State, failures: List<Failure> }

pub fn Equilibrium.failure_of(self, institution: Size) -> Failure? {
  @failures.first_where(failure => failure.institution == institution)
}

pub fn clear(network: Network, shock: Shock) -> Equilibrium {
  // Each failure is listed once, and the list is in the order of the rounds.
  claim is_listed_in_order(result.failures)

  // Whoever fails in any round is still failed at the end, and everyone else pays in full.
  claim lists_the_failed(result.failures, result.state.payouts)

  var state = State.after(shock, network), failures = List<Failure>(), round = 1
  loop {
    invariant is_listed_in_order(failures) and every failure in failures { failure.round < round }
    invariant lists_the_failed(failures, state.payouts)

    // Round 1 may have no failures and still be followed by a fire sale.
    failed_before = failures.size
    state.add_failures(network, round, edit failures)
    if failures.size == failed_before and round > 1 { return Equilibrium { state, failures } }

    state.settle(network, failures)
    round += 1
  }
}

fn State.after(shock: Shock, network: Network) -> State {
  count = network.institutions.size
  price = shock.opening_price(network)
  State {
    cash: List.filled_by(count, institution => shock.cash_left(network, institution)),
    payouts: List.filled(count, Payout.in_full),
    opening_price: price,
    price,
  }
}

// Lists those who can no longer pay in full. They're all judged before any of their payouts is
// lowered, so the order of the institutions doesn't matter.
fn State.add_failures(edit self, network: Network, round: Int, edit failures: List<Failure>) {
  proved require is_listed_in_order(failures)
    and every failure in failures { failure.round < round }
  proved require lists_the_failed(failures, @payouts)
  claim is_listed_in_order(failures) and every failure in failures { failure.round <= round }
  claim lists_the_failed(failures, @payouts)

  // The set of failed institutions only grows.
  claim (old failures).is_prefix_of(failures)

  limits = List.filled_by(@payouts.size, institution => @can_afford(network, institution))
  for institution, limit in limits {
    invariant is_listed_in_order(failures) and every failure in failures { failure.round <= round }
    invariant lists_the_failed(failures, @payouts)

    if @payouts[institution] is :in_full and @lower_payout(institution, limit) {
      failures.push(Failure { institution, round, price: @price })
    }
  }
}

// Lowers the failed institutions' payouts and the price, until a whole pass changes nothing.
fn State.settle(edit self, network: Network, failures: [Failure]) {
  proved require lists_the_failed(failures, @payouts)
  claim lists_the_failed(failures, @payouts)

  var shortcut = Shortcut()
  loop {
    invariant lists_the_failed(failures, @payouts)

    var has_moved = false
    for failure in failures {
      invariant lists_the_failed(failures, @payouts)

      institution = failure.institution
      if @lower_payout(institution, @can_afford(network, institution)) {
        has_moved = true
        shortcut.note_move(institution)
      }
    }

    price = @price_after_sales(network)
    if price < @price { @price = price } else if not has_moved { return }

    limits = shortcut.limits(network, @payouts, institution => @funds(network, institution))
    for failure in failures {
      invariant lists_the_failed(failures, @payouts)

      _ = @lower_payout(failure.institution, limits.get(failure.institution) else continue)
    }
  }
}

// Returns false if the payout was already that low.
fn State.lower_payout(edit self, institution: Size, limit: Payout) -> Bool {
  if not limit.is_below(@payouts[institution]) { return false }
  @payouts[institution] = limit
  true
}

// Returns the institution's cash, with all that its debtors pay it.
fn State.liquid_funds(self, network: Network, institution: Size) -> Funds {
  loans = network.books[institution].loans
  @cash[institution] + loans.sum(loan => @payouts[loan.debtor].exact_payment(loan))
}

// Returns what the institution could pay with if it sold all its holdings at the current price.
fn State.funds(self, network: Network, institution: Size) -> Funds {
  holdings = network.institutions[institution].holdings
  @liquid_funds(network, institution) + market.value_of(holdings, @price)
}

fn State.can_afford(self, network: Network, institution: Size) -> Payout {
  affordable(network.books[institution].tranches, @funds(network, institution))
}

pub fn State.units_sold(self, network: Network, institution: Size) -> Units {
  holdings = network.institutions[institution].holdings
  if @payouts[institution] is not :in_full { return holdings }

  owed = network.books[institution].tranches.sum(tranche => funds_of(tranche.owed))
  market.units_to_sell(owed - @liquid_funds(network, institution), holdings, @price)
}

fn State.price_after_sales(self, network: Network) -> Price {
  var sold = 0
  for institution in 0..@payouts.size { sold += @units_sold(network, institution) }

  fall = network.asset.fall_if_all_sold
  market.price_after_sales(@opening_price, fall, sold, network.total_holdings)
}

spec fn is_listed_in_order(failures: [Failure]) -> Bool {
  every later in 0..failures.size {
    every earlier in 0..later {
      failures[earlier].institution != failures[later].institution
        and failures[earlier].round <= failures[later].round
    }
  }
}

spec fn is_listed(failures: [Failure], institution: Int) -> Bool {
  any failure in failures { failure.institution == institution }
}

spec fn lists_the_failed(failures: [Failure], payouts: [Payout]) -> Bool {
  (every failure in failures { failure.institution < payouts.size })
    and every who in 0..payouts.size { is_listed(failures, who) == (payouts[who] is not :in_full) }
}
