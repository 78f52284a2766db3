// Makes sure that an institution doesn't owe its survival to rounding.
//
// Clearing rounds recoveries up, so a payout can be a little more than there is. Holding that much
// back from an institution's loan book makes its payout err the other way. Taking it from the cash
// would also force sales that aren't needed.
part of clearing

// Returns false if the institution fails, or if it's too close to call.
pub fn is_sure_to_survive(network: Network, shock: Shock, who: Size) -> Bool {
  require who < network.institutions.size
  claim if result { not must_fail(network, shock, who) }
  claim every smaller: Percent {
    if result and smaller <= shock.size {
      can_survive(network, Shock { ..shock, size: smaller }, who)
    }
  }

  everyone = network.everyone()
  settled = State.after(shock, network).without_rounds(network, everyone, who)
  if settled.payouts[who] is not :in_full { return false }

  prove every smaller: Percent {
    if smaller <= shock.size { can_survive(network, Shock { ..shock, size: smaller }, who) }
  } by {
    survivors_survive_smaller_shocks(network, shock, settled, who, smaller)
  }

  // Holding back from everyone tips over all who can just pay, so that's the last choice.
  survives_in_whole_cents(network, shock, who, settled)
    or survives_exactly(network, shock, who, settled.failed(network))
    or survives_exactly(network, shock, who, everyone)
}

fn State.failed(self, network: Network) -> List<Size> {
  network.everyone().filter(who => @payouts[who] is not :in_full)
}

// Lets each of these debtors fail as soon as it's short, so that the network settles just once.
// This stops early if the watched institution fails.
fn State.without_rounds(self, network: Network, debtors: [Size], watched: Size) -> State {
  proved require @fits(network) and @price == @opening_price
  proved require every payout in @payouts { payout is :in_full }
  proved require every who in debtors { who < @payouts.size }
  claim result.is_at_most(self)
  claim if debtors == network.everyone() and result.payouts.get(watched) == :in_full {
    result.is_sustainable(network)
  }

  var state = copy self
  proof nothing_starts_too_low(state, network)
  state.settle(network, debtors, watched)
  state
}

fn State.holding_back(self, network: Network, held_back: [Size]) -> State {
  var cautious = copy self
  for each in held_back {
    cautious.positions[each].loan_book -= most_rounding(network.books[each].tranches)
  }

  cautious
}

// Returns true if the institution pays in full, and nobody pays any more than it has.
fn survives_exactly(network: Network, shock: Shock, who: Size, held_back: [Size]) -> Bool {
  require who < network.institutions.size
  claim if result { not must_fail(network, shock, who) }

  shocked = State.after(shock, network)
  cautious =
    shocked.holding_back(network, held_back).without_rounds(network, network.everyone(), who)
  settled = State { ..cautious, positions: shocked.positions }
  if settled.payouts[who] is not :in_full or not settled.is_exact(network) { return false }

  proof an_exact_survivor_need_not_fail(settled, network, shock, who)
  true
}

fn State.is_exact(self, network: Network) -> Bool {
  proved require @fits(network)
  claim if result { @is_exactly_sustainable(network) }

  for who, book in network.books {
    proof payout.cost_is_paid_on_the_debts(network, who, @payouts[who])
    if @payouts[who].total(book.tranches) > @funds(network, who) { return false }
  }

  @price <= @price_after_sales(network)
}
