// Why a jump that passes its check doesn't go too far down.
part of clearing

// What an institution would have left, with recoveries to 36 places.
spec fn fine_surplus(network: Network, limits: [FinePayout], who: Int, funds: Int) -> Int {
  (funds - paid_by(who, limits[who].rounded, network.debts)) * whole
    + rounding_from(who, limits, network.debts)
    - rounding_to(who, limits, network.debts)
}

spec fn State.passes_check(
  self,
  network: Network,
  limits: [FinePayout],
  who: Int,
  funds: Int,
) -> Bool {
  limit = limits[who]
  (limit.rounded == @payouts[who] and limit.rounding == 0)
    or (can_replace(@payouts[who], limit.rounded) and fine_surplus(network, limits, who, funds) < 0)
}

spec fn State.is_safe_jump(self, lowered: State, network: Network, limits: [FinePayout]) -> Bool {
  @fits(network)
    and lowered.fits(network)
    and limits.size == @payouts.size
    and lowered.positions == @positions
    and lowered.opening_price == @opening_price
    and lowered.floor == @floor
    and lowered.price == @price
    and every who in 0..limits.size {
      lowered.payouts[who] == limits[who].rounded
        and @passes_check(network, limits, who, lowered.assets(network, who))
    }
}

proof fn a_jump_is_not_too_low(
  earlier: State,
  lowered: State,
  network: Network,
  limits: [FinePayout],
) {
  require earlier.is_safe_jump(lowered, network, limits) and earlier.is_not_too_low(network)

  claim lowered.is_at_most(earlier) and lowered.is_not_too_low(network)

  prove every other: Settlement {
    if other.is_possible(network, earlier.positions, earlier.opening_price, earlier.floor) {
      lowered.is_as_good_as(other, network)
    }
  } by {
    a_jump_stays_above(other, earlier, lowered, network, limits)
  }

  losses_only_deepen(earlier, lowered, network)
  lower_states_sell_more(earlier, lowered, network)
  prove every who in 0..limits.size {
    lowered.payouts[who] == earlier.payouts[who] or lowered.pays_all_it_has(network, who)
  } by {
    rounding_is_small(who, limits, network.debts)
  }
}

proof fn rounding_is_small(who: Int, limits: [FinePayout], debts: [Debt]) {
  claim rounding_from(who, limits, debts) >= 0
  claim rounding_to(who, limits, debts) <= owed_to(who, debts) * whole
}

// How much more the other settlement pays on a debt than the limits do, with recoveries to 36
// places.
spec fn excess(other: Settlement, lowered: State, limits: [FinePayout], debt: Debt) -> Int {
  other.paid_on(debt) * whole
    - (lowered.paid_on(debt) * whole - rounding_in(limits, debt)) * other.scale
}

spec fn total_from(who: Int, debts: [Debt], value: fn(Debt) -> Int) -> Int {
  debts.sum(debt => if debt.debtor == who { value(debt) } else { 0 })
}

spec fn total_to(who: Int, debts: [Debt], value: fn(Debt) -> Int) -> Int {
  debts.sum(debt => if debt.creditor == who { value(debt) } else { 0 })
}

proof fn a_jump_stays_above(
  other: Settlement,
  earlier: State,
  lowered: State,
  network: Network,
  limits: [FinePayout],
) {
  require earlier.is_safe_jump(lowered, network, limits) and earlier.is_above(other, network)

  claim lowered.is_as_good_as(other, network)

  debts = network.debts
  prove every debt in debts {
    if excess(other, lowered, limits, debt) > 0 {
      total_from(debt.debtor, debts, each => max(excess(other, lowered, limits, each), 0))
        < total_to(debt.debtor, debts, each => max(excess(other, lowered, limits, each), 0))
    }
  } by {
    an_excess_needs_a_larger_one(other, earlier, lowered, network, limits, debt)
  }

  money_is_not_made(network, debt => max(excess(other, lowered, limits, debt), 0))
}

// To pay more than its limit, an institution would have to be paid more again.
proof fn an_excess_needs_a_larger_one(
  other: Settlement,
  earlier: State,
  lowered: State,
  network: Network,
  limits: [FinePayout],
  debt: Debt,
) {
  require earlier.is_safe_jump(lowered, network, limits) and earlier.is_above(other, network)
  require network.debts.has(debt) and excess(other, lowered, limits, debt) > 0

  claim total_from(debt.debtor, network.debts, each => max(excess(other, lowered, limits, each), 0))
    < total_to(debt.debtor, network.debts, each => max(excess(other, lowered, limits, each), 0))

  who = debt.debtor
  debts = network.debts
  prove earlier.passes_check(network, limits, who, lowered.assets(network, who))
  prove other.paid_on(debt) <= earlier.paid_on(debt) * other.scale
  prove can_replace(earlier.payouts[who], limits[who].rounded)
    and fine_surplus(network, limits, who, lowered.assets(network, who)) < 0
  prove other.is_possible_for(who, network, earlier.positions[who])
  prove every each in debts {
    if each.debtor == who { excess(other, lowered, limits, each) >= 0 }
  } by {
    an_excess_spreads(other, lowered, limits, debt, each)
  }

  excess_from(other, lowered, limits, who, debts)
  excess_to(other, lowered, limits, who, debts)
  holdings = network.institutions[who].holdings
  prove worth(holdings, other.price) * other.scale
    <= worth(holdings, lowered.price.units) * other.scale
  prove fine_surplus(network, limits, who, lowered.assets(network, who)) * other.scale < 0
  prove total_from(who, debts, each => excess(other, lowered, limits, each))
    < total_to(who, debts, each => excess(other, lowered, limits, each))
  prove total_to(who, debts, each => excess(other, lowered, limits, each))
    <= total_to(who, debts, each => max(excess(other, lowered, limits, each), 0))
}

// Both pay rank by rank, so one that pays more on any debt pays no less on the rest.
proof fn an_excess_spreads(
  other: Settlement,
  lowered: State,
  limits: [FinePayout],
  debt: Debt,
  another: Debt,
) {
  require debt.debtor == another.debtor and debt.debtor < limits.size
  require limits.size == lowered.payouts.size == other.conduct.size
  require other.scale >= 1 and 0 <= other.conduct[debt.debtor].fraction <= whole * other.scale
  require limits[debt.debtor].rounded == lowered.payouts[debt.debtor]
  require limits[debt.debtor].rounded is not :in_full
  require excess(other, lowered, limits, debt) > 0

  claim excess(other, lowered, limits, another) >= 0

  limit = limits[debt.debtor]
  at_debt = limit.rounded.recovery(debt.rank) * whole - limit.rounding_at(debt.rank)
  at_another = limit.rounded.recovery(another.rank) * whole - limit.rounding_at(another.rank)
  prove excess(other, lowered, limits, debt)
    == debt.amount.units * (other.recovery(debt.debtor, debt.rank) * whole - at_debt * other.scale)
  prove other.recovery(debt.debtor, another.rank) * whole >= at_another * other.scale
}

proof fn excess_from(
  other: Settlement,
  lowered: State,
  limits: [FinePayout],
  who: Int,
  debts: [Debt],
) {
  require 0 <= who < lowered.payouts.size

  claim total_from(who, debts, debt => excess(other, lowered, limits, debt))
    == other.paid_by(who, debts) * whole
      - (paid_by(who, lowered.payouts[who], debts) * whole - rounding_from(who, limits, debts))
        * other.scale
}

proof fn excess_to(
  other: Settlement,
  lowered: State,
  limits: [FinePayout],
  who: Int,
  debts: [Debt],
) {
  spec receipts = debts.sum(debt => if debt.creditor == who { lowered.paid_on(debt) } else { 0 })
  claim total_to(who, debts, debt => excess(other, lowered, limits, debt))
    == other.paid_to(who, debts) * whole
      - (receipts * whole - rounding_to(who, limits, debts)) * other.scale
}

// If all who pay anything are paid more than that, then nobody pays anything.
proof fn money_is_not_made(network: Network, paid: fn(Debt) -> Int) {
  require every debt in network.debts { paid(debt) >= 0 }
  require every debt in network.debts {
    if paid(debt) > 0 {
      total_from(debt.debtor, network.debts, paid) < total_to(debt.debtor, network.debts, paid)
    }
  }

  claim every debt in network.debts { paid(debt) == 0 }

  debts = network.debts
  everyone = range_list(0, network.institutions.size)

  // Nobody pays more than it's paid.
  prove every who in everyone { total_from(who, debts, paid) <= total_to(who, debts, paid) }

  // But together they're paid no more than they pay, so nobody can be paid more than it pays.
  totals_below(network.institutions.size, debts, paid)
  prove debts.sum(
    debt => if debt.creditor is some(creditor) and creditor < network.institutions.size {
      paid(debt)
    } else {
      0
    }
  ) <= debts.sum(debt => if debt.debtor < network.institutions.size { paid(debt) } else { 0 })
  prove every debt in debts { paid(debt) == 0 } by {
    one_larger_term(
      everyone,
      Int(debt.debtor),
      who => total_from(who, debts, paid),
      who => total_to(who, debts, paid),
    )
  }
}

proof fn totals_below(count: Int, debts: [Debt], paid: fn(Debt) -> Int) {
  require count >= 0

  claim range_list(0, count).sum(who => total_from(who, debts, paid))
    == debts.sum(debt => if debt.debtor < count { paid(debt) } else { 0 })
  claim range_list(0, count).sum(who => total_to(who, debts, paid))
    == debts.sum(debt => if debt.creditor is some(creditor) and creditor < count {
      paid(debt)
    } else {
      0
    })

  if count > 0 { totals_below(count - 1, debts, paid) }
}
