// Why the iteration never goes too far down.
part of clearing

// This holds of every state that the iteration passes through.
spec fn State.is_not_too_low(self, network: Network) -> Bool {
  @is_best(network)
    and @price.units >= @market_price(network)
    and every who in 0..network.institutions.size {
      @payouts[who] is :in_full or (@is_short(network, who) and @pays_all_it_has(network, who))
    }
}

// A step of the iteration lowers payouts and the price no further than the earlier state calls for.
spec fn State.follows(self, earlier: State, network: Network) -> Bool {
  @is_at_most(earlier)
    and (@price == earlier.price or @price.units == earlier.market_price(network))
    and every who in 0..network.institutions.size {
      @payouts[who] == earlier.payouts[who] or earlier.is_used_up_by(@payouts[who], network, who)
    }
}

spec fn State.is_used_up_by(self, payout: Payout, network: Network, who: Int) -> Bool {
  @is_short(network, who) and paid_by(who, payout, network.debts) >= @assets(network, who)
}

proof fn a_step_is_not_too_low(earlier: State, later: State, network: Network) {
  require earlier.fits(network) and earlier.is_not_too_low(network)
  require later.follows(earlier, network)

  claim later.is_not_too_low(network)

  prove every other: Settlement {
    if other.is_possible(network, earlier.positions, earlier.opening_price, earlier.floor) {
      later.is_as_good_as(other, network)
    }
  } by {
    a_step_stays_above(other, earlier, later, network)
  }

  losses_only_deepen(earlier, later, network)
  lower_states_sell_more(earlier, later, network)
}

proof fn losses_only_deepen(earlier: State, later: State, network: Network) {
  require earlier.fits(network) and later.is_at_most(earlier)

  claim every who in 0..network.institutions.size {
    later.assets(network, who) <= earlier.assets(network, who)
  }
}

proof fn defaults_stay_real(earlier: State, later: State, network: Network) {
  require earlier.defaults_are_real(network) and later.is_at_most(earlier)
  require every who, payout in later.payouts {
    payout is :in_full or earlier.payouts[who] is not :in_full
  }

  claim later.defaults_are_real(network)

  prove every who, payout in later.payouts {
    paid_by(who, payout, network.debts) <= paid_by(who, earlier.payouts[who], network.debts)
  }
}

proof fn nothing_starts_too_low(state: State, network: Network) {
  require state.fits(network) and state.price == state.opening_price
  require every payout in state.payouts { payout is :in_full }

  claim state.is_not_too_low(network)

  prove every other: Settlement {
    if other.is_possible(network, state.positions, state.opening_price, state.floor) {
      state.is_as_good_as(other, network)
    }
  } by {
    // This is why a floor mustn't lift the price: the iteration starts at the top, and only falls.
    the_start_is_above(other, state, network)
  }

  everyone = range_list(0, network.institutions.size)
  prove every who in everyone { state.sales(network, who) >= 0 }
}

proof fn lower_states_sell_more(earlier: State, later: State, network: Network) {
  require earlier.fits(network) and later.is_at_most(earlier)

  claim later.market_price(network) <= earlier.market_price(network)

  everyone = range_list(0, network.institutions.size)
  prove every who in everyone { earlier.sales(network, who) <= later.sales(network, who) } by {
    sales_only_grow(earlier, later, network, who)
  }
}

proof fn sales_only_grow(earlier: State, later: State, network: Network, who: Int) {
  require earlier.fits(network) and later.is_at_most(earlier)
  require 0 <= who < network.institutions.size

  claim earlier.sales(network, who) <= later.sales(network, who)

  prove later.receipts(network, who) <= earlier.receipts(network, who)

  sold = later.sales(network, who)
  prove worth(sold, later.price.units) <= worth(sold, earlier.price.units)
}
