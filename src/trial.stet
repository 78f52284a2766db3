// Settles a network without rounds, to find out how an institution might survive.
//
// Here a debtor fails as soon as it's short, so the network settles just once. Nothing is claimed
// of the figures, since they only go into proposals, and proposal.stet checks those.
part of clearing

data Trial {
  state: State,
  held_back: List<Funds>,   // What each institution keeps from its creditors.
  failed: List<Size> = [],  // In the order of their failures.
  shortcut: Shortcut = Shortcut(),
}

// Rounding a recovery up can make a payout a little more than there is. The cautious debtors hold
// that much back, so that theirs err the other way. They don't sell any more to make up for it.
fn Trial.new(network: Network, scenario: Scenario, cautious: [Size] = []) -> Trial {
  claim result.state.fits(network)

  var held_back = List<Funds>.filled(network.books.size, 0)
  for who in cautious { held_back[who] = most_rounding(network.books[who].tranches) }

  Trial { state: State.after(scenario, network), held_back }
}

// Lowers everyone's payout and the price, until they settle or the watched institution fails.
fn Trial.settle(take self, network: Network, watched: Size) -> State {
  proved require @state.fits(network)

  everyone = network.everyone()
  loop {
    has_moved = @lower_payouts(network, everyone)
    if @state.payouts[watched] is not :in_full { return @state }

    price = @state.price_after_sales(network)
    if price < @state.price { @state.price = price } else if not has_moved { return @state }
    @skip_ahead(network)
  }
}

// Lowers just these debtors' payouts until they settle, at a price that sales don't move.
fn Trial.settle_at(take self, network: Network, price: Price, debtors: [Size]) -> State {
  proved require @state.fits(network)

  @state.price = price
  while @lower_payouts(network, debtors) { @skip_ahead(network) }
  @state
}

// Makes one pass, in which any of these debtors may fail. Returns false if it changes nothing.
fn Trial.lower_payouts(edit self, network: Network, debtors: [Size]) -> Bool {
  proved require @state.fits(network)
  claim @state.fits(network)

  // Losses travel furthest in a pass if it goes in the order of the failures.
  var has_moved = false
  for at in 0..@failed.size {
    who = @failed[at]
    if @lower_payout(network, who) {
      has_moved = true
      @shortcut.note_move(who)
    }
  }

  for who in debtors {
    if @state.payouts[who] is :in_full and @lower_payout(network, who) {
      has_moved = true
      @failed.push(who)
    }
  }

  has_moved
}

fn Trial.lower_payout(edit self, network: Network, who: Size) -> Bool {
  proved require @state.fits(network)
  claim @state.fits(network)

  funds = @state.funds(network, who) - @held_back[who]
  @state.lower_payout(who, affordable(network.books[who].tranches, funds))
}

fn Trial.skip_ahead(edit self, network: Network) {
  proved require @state.fits(network)
  claim @state.fits(network)

  limits = @shortcut.after_pass(
    network,
    @state.payouts,
    who => @state.funds(network, who) - @held_back[who],
  ) else return

  lowered = @state.lowered_to(limits)
  funds = List.filled_by(limits.size, who => lowered.funds(network, who) - @held_back[who])
  if @state.can_jump_to(network, limits, funds) { @state = lowered }
}
