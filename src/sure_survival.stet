// Makes sure that an institution doesn't owe its survival to rounding.
//
// This proposes up to three ways in which the network could settle with the institution paying in
// full. They come from trials (trial.stet), and one check judges them all (proposal.stet).
part of clearing

// Returns false if the institution fails, or if it's too close to call.
pub fn is_sure_to_survive(network: Network, scenario: Scenario, who: Size) -> Bool {
  require who < network.institutions.size
  claim if result { not must_fail(network, scenario, who) }
  claim every smaller: Percent {
    if result and smaller <= scenario.shock {
      can_survive(network, Scenario { ..scenario, shock: smaller }, who)
    }
  }

  settled = Trial(network, scenario).settle(network, watched: who)
  if settled.payouts[who] is not :in_full { return false }

  // Holding back from everyone tips over all who can just pay, so that's the last choice.
  (failed, everyone) = (settled.failed(network), network.everyone())
  Proposal.in_whole_cents(network, scenario, settled).shows_survival(network, scenario, who)
    or Proposal.holding_back(network, scenario, failed, who).shows_survival(network, scenario, who)
    or Proposal.holding_back(network, scenario, everyone, who)
      .shows_survival(network, scenario, who)
}

fn State.failed(self, network: Network) -> List<Size> {
  network.everyone().filter(who => @payouts[who] is not :in_full)
}

// This is for when an institution has nothing to spare, so that a cautious debtor would tip it
// over. What a failed debtor really pays in all is between its settled total and its cautious one,
// and made-up figures are round. So it proposes any whole number of cents that's between the two.
fn Proposal.in_whole_cents(network: Network, scenario: Scenario, settled: State) -> Proposal {
  // Nobody else may fail, and the price stays where it settled, so holding back tips nothing over.
  failed = settled.failed(network)
  cautious = Trial(network, scenario, cautious: failed).settle_at(network, settled.price, failed)

  payouts = List.filled_by(network.books.size, who => {
    tranches = network.books[who].tranches
    whole_cents = funds_of(round_down(settled.payouts[who].total(tranches)))
    FinePayout.of(max(whole_cents, cautious.payouts[who].total(tranches)), tranches)
  })

  Proposal { payouts, price: settled.price }
}

// Proposes just what the network settles at if these debtors are cautious. Others may then fail,
// and the price may fall further.
fn Proposal.holding_back(
  network: Network,
  scenario: Scenario,
  cautious: [Size],
  watched: Size,
) -> Proposal {
  settled = Trial(network, scenario, cautious).settle(network, watched)
  payouts = settled.payouts.map(payout => FinePayout { rounded: payout })
  Proposal { payouts, price: settled.price }
}
