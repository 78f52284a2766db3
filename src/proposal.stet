// Checks in exact fractions that the network could settle in a proposed way.
part of clearing

// A payout for each institution, and the asset's price.
data Proposal { payouts: List<FinePayout>, price: Price }

// Returns true if the proposal passes the check, and has the institution paying in full.
fn Proposal.shows_survival(self, network: Network, scenario: Scenario, who: Size) -> Bool {
  require who < @payouts.size == network.institutions.size
  claim if result { not must_fail(network, scenario, who) }
  claim every smaller: Percent {
    if result and smaller <= scenario.shock {
      can_survive(network, Scenario { ..scenario, shock: smaller }, who)
    }
  }

  payouts = @payouts.map(payout => payout.rounded)
  rounded = State { ..State.after(scenario, network), payouts, price: @price }
  if payouts[who] is not :in_full or not rounded.can_sustain(network, @payouts) { return false }

  proof an_exact_survivor_need_not_fail(rounded, network, scenario, @payouts, who)
  proof rounding_up_stays_sustainable(rounded, network, @payouts)
  prove every smaller: Percent {
    if smaller <= scenario.shock {
      can_survive(network, Scenario { ..scenario, shock: smaller }, who)
    }
  } by {
    survivors_survive_smaller_shocks(network, scenario, rounded, who, smaller)
  }

  true
}

// Returns true if nobody pays more than it has, and the sales don't lower the price, with the
// rounding taken back. The state has the same payouts, rounded. Any error is towards false.
fn State.can_sustain(self, network: Network, payouts: [FinePayout]) -> Bool {
  proved require @fits(network) and payouts.size == @payouts.size
  claim if result { @sustains(network, payouts) }

  var sold = 0
  for who, book in network.books {
    invariant sold == range_list(0, who).sum(each => @fine_sales(network, payouts, each))
    invariant every each in 0..who { @affords(network, payouts, each) }

    (overpaid, overpaid_now) = most_rounding_received(network, payouts, who)
    proof payout.cost_is_paid_on_the_debts(network, who, @payouts[who])
    paid = @payouts[who].total(book.tranches)
      - rounding_paid(network, payouts, who) / payouts[who].divisor
    if paid > @funds(network, who) - overpaid { return false }

    holdings = network.institutions[who].holdings
    sold += if @payouts[who] is :in_full {
      market.units_to_sell(@cash_needed(network, who) + overpaid_now, holdings, @price)
    } else {
      holdings
    }
  }

  fall = network.asset.fall_if_all_sold
  @price <= market.price_after_sales(@opening_price, fall, sold, network.total_holdings, @floor)
}
