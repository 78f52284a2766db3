// Makes sure that an institution doesn't owe its survival to rounding.
//
// Clearing rounds recoveries up, so a payout can be a little more than there is. Holding that much
// back from an institution's loan book makes its payout err the other way. Taking it from the cash
// would also force sales that aren't needed.
part of clearing

// Returns false if the institution fails, or if it's too close to call.
pub fn is_sure_to_survive(network: Network, shock: Shock, who: Size) -> Bool {
  require who < network.institutions.size
  claim if result { not must_fail(network, shock, who) }
  claim every smaller: Percent {
    if result and smaller <= shock.size {
      can_survive(network, Shock { ..shock, size: smaller }, who)
    }
  }

  (shocked, everyone) = (State.after(shock, network), network.everyone())
  settled = shocked.without_rounds(network, everyone, who)
  if settled.payouts[who] is not :in_full { return false }

  failed = everyone.filter(each => settled.payouts[each] is not :in_full)
  in_whole_cents(shocked, network, settled, failed, who).shows_survival(network, shock, who)
    or holding_back(shocked, network, failed, who).shows_survival(network, shock, who)
    or holding_back(shocked, network, everyone, who).shows_survival(network, shock, who)
}

// What a failed debtor really pays in all is between its rounded total and the one with rounding
// held back, and made-up figures are round. So this proposes any whole number of cents between the
// two. Nobody else may fail, and the price stays where it settled, so that nothing is tipped over.
fn in_whole_cents(
  shocked: State,
  network: Network,
  settled: State,
  failed: [Size],
  who: Size,
) -> Proposal {
  price = settled.price
  pegged = State { ..shocked, opening_price: price, floor: price, price }
  cautious = pegged.less_most_rounding(network, failed).without_rounds(network, failed, who)
  payouts = List.filled_by(network.books.size, each => {
    tranches = network.books[each].tranches
    whole_cents = funds_of(round_down(settled.payouts[each].total(tranches)))
    FinePayout.of(max(whole_cents, cautious.payouts[each].total(tranches)), tranches)
  })

  Proposal { payouts, price }
}

// Proposes what the network settles at if these debtors hold back the most that rounding can add.
fn holding_back(shocked: State, network: Network, debtors: [Size], who: Size) -> Proposal {
  cautious =
    shocked.less_most_rounding(network, debtors).without_rounds(network, network.everyone(), who)
  payouts = cautious.payouts.map(payout => FinePayout { rounded: payout })
  Proposal { payouts, price: cautious.price }
}

// Lets each of these debtors fail as soon as it's short, so that the network settles just once.
// This stops early if the watched institution fails.
fn State.without_rounds(self, network: Network, debtors: [Size], watched: Size) -> State {
  proved require @fits(network) and @price == @opening_price
  proved require every payout in @payouts { payout is :in_full }
  proved require every who in debtors { who < @payouts.size }
  claim result.is_at_most(self)
  claim if debtors == network.everyone() and result.payouts.get(watched) == :in_full {
    result.is_sustainable(network)
  }

  var state = copy self
  proof nothing_starts_too_low(state, network)
  state.settle(network, debtors, watched)
  state
}

fn State.less_most_rounding(self, network: Network, held_back: [Size]) -> State {
  var cautious = copy self
  for each in held_back {
    cautious.positions[each].loan_book -= most_rounding(network.books[each].tranches)
  }

  cautious
}
