// Works out each institution's capital, and what it has to borrow.
part of clearing

pub data Standing {
  capital_before: Money,  // With no shock, no sales and every debt paid.
  capital_after: Money,
  due: Money,
  borrowing: Money?,  // This is none if the institution has failed.
}

// Returns a standing for each institution.
pub fn State.standings(self, network: Network) -> List<Standing> {
  proved require @is_settled(network)
  claim result.size == network.institutions.size
  claim every who, standing in result { @is_shown_by(standing, network, who) }
  claim every who, standing in result { @losses_add_up_in(standing, network, who) }

  // Just those who have failed end with negative capital, and just the rest can borrow.
  claim every who, standing in result {
    (standing.capital_after < 0) == (@payouts[who] is not :in_full)
      and (standing.borrowing is none) == (@payouts[who] is not :in_full)
  }

  calm = State.after(Scenario { shock: 0, target: :price }, network)
  prove every who in 0..network.institutions.size {
    calm.assets(network, who) == starting_assets(network, who)
  } by {
    debts_are_received_or_lost(calm, who, network.debts)
    prove lost_by(who, calm.payouts, network.debts) == 0
  }

  List.filled_by(network.institutions.size, who => @standing(calm, network, who))
}

fn State.standing(self, calm: State, network: Network, who: Size) -> Standing {
  proved require @is_settled(network) and calm.fits(network) and who < @payouts.size
  proved require calm.assets(network, who) == starting_assets(network, who)
  proved require calm.payouts[who] is :in_full
  claim @is_shown_by(result, network, who) and @losses_add_up_in(result, network, who)
  claim (result.capital_after < 0) == (@payouts[who] is not :in_full)
  claim (result.borrowing is none) == (@payouts[who] is not :in_full)

  proof payout.paid_in_full(who, network.debts)
  proof debts_are_received_or_lost(self, who, network.debts)
  before = calm.capital(network, who)
  after = @capital(network, who)
  hidden = hidden_shortage(after, @payouts[who])
  raised = market.value_of(network.institutions[who].holdings, @price)
  lacking = @cash_needed(network, who) - raised - hidden
  Standing {
    capital_before: round_down(before + hidden_shortage(before, calm.can_afford(network, who))),
    capital_after: round_down(after + hidden),
    due: @positions[who].due,
    borrowing: if @payouts[who] is :in_full { round_up(max(lacking, 0)) } else { none },
  }
}

fn State.capital(self, network: Network, who: Size) -> Funds {
  proved require @fits(network)
  claim result == @assets(network, who) - owed_by(who, network.debts) * whole

  @funds(network, who) - funds_of(total_owed(network.books[who].tranches))
}

// Rounding a recovery up can let an institution pay in full with slightly negative capital.
fn hidden_shortage(capital: Funds, payout: Payout) -> Funds {
  if payout is :in_full { max(-capital, 0) } else { 0 }
}

// Nobody pays more than it has, to within rounding, and nobody who has failed could pay in full.
pub spec fn State.is_settled(self, network: Network) -> Bool {
  @fits(network) and every who, payout in @payouts {
    @pays_within_means(network, who) and (payout is :in_full or @is_short(network, who))
  }
}

// Capital is rounded down and borrowing up, once any shortage that rounding hides is left out.
spec fn State.is_shown_by(self, standing: Standing, network: Network, who: Int) -> Bool {
  owed = owed_by(who, network.debts)
  after = @assets(network, who) - owed * whole
  raised = worth(network.institutions[who].holdings, @price.units)
  lacking = max(@cash_gap(network, who) - raised + min(after, 0), 0)
  shows_capital(standing.capital_before, starting_assets(network, who) - owed * whole, owed)
    and shows_capital(standing.capital_after, after, owed)
    and standing.due == @positions[who].due
    and (standing.borrowing is not some(amount) or 0 <= amount.units * whole - lacking < whole)
}

spec fn shows_capital(shown: Money, exact: Int, owed: Int) -> Bool {
  0 <= exact - shown.units * whole < whole or (shown == 0 and -owed <= exact < 0)
}

// All that the file says that the institution has.
spec fn starting_assets(network: Network, who: Int) -> Int {
  institution = network.institutions[who]
  (institution.cash.units + institution.loan_book.units + owed_to(who, network.debts)) * whole
    + worth(institution.holdings, network.asset.price.units)
}

// This allows for a cent, and for any shortage that rounding hides.
spec fn State.losses_add_up_in(self, standing: Standing, network: Network, who: Int) -> Bool {
  lost = (standing.capital_before.units - standing.capital_after.units) * whole
  (lost - @losses(network, who)).abs() < whole + owed_by(who, network.debts)
}

// What the shock took from the institution, the fall in its holdings' worth, and its credit loss.
spec fn State.losses(self, network: Network, who: Int) -> Int {
  institution = network.institutions[who]
  kept = @positions[who].cash + @positions[who].loan_book
  taken = (institution.cash.units + institution.loan_book.units) * whole - kept
  fall = worth(institution.holdings, network.asset.price.units - @price.units)
  taken + fall + lost_by(who, @payouts, network.debts)
}

proof fn debts_are_received_or_lost(state: State, who: Int, debts: [Debt]) {
  require every debt in debts { debt.debtor < state.payouts.size }

  spec receipts = debts.sum(debt => if debt.creditor == who { state.paid_on(debt) } else { 0 })
  claim receipts + lost_by(who, state.payouts, debts) == owed_to(who, debts) * whole

  if debts.size > 0 {
    debts_are_received_or_lost(state, who, debts[..debts.size - 1])
  }
}
