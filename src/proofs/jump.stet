// Why a jump that passes its check doesn't go too far down.
part of clearing

// What rounding up to 18 places has added to a payment, in parts of a part of a cent.
spec fn rounding_on(limits: [Limit], debt: Debt) -> Int {
  limit = limits.get(debt.debtor) else return 0
  debt.amount.units * limit.rounding(debt.rank)
}

spec fn rounding_from(who: Int, limits: [Limit], debts: [Debt]) -> Int {
  debts.sum(debt => if debt.debtor == who { rounding_on(limits, debt) } else { 0 })
}

spec fn rounding_to(who: Int, limits: [Limit], debts: [Debt]) -> Int {
  debts.sum(debt => if debt.creditor == who { rounding_on(limits, debt) } else { 0 })
}

// What an institution would have left, with recoveries to 36 places.
spec fn fine_surplus(lowered: State, network: Network, limits: [Limit], who: Int) -> Int {
  (lowered.assets(network, who) - paid_by(who, limits[who].payout, network.debts)) * whole
    + rounding_from(who, limits, network.debts)
    - rounding_to(who, limits, network.debts)
}

spec fn State.passes_check(
  self,
  lowered: State,
  network: Network,
  limits: [Limit],
  who: Int,
) -> Bool {
  limit = limits[who]
  (limit.payout == @payouts[who] and limit.rounded_up_by == 0)
    or (limit.can_replace(@payouts[who]) and fine_surplus(lowered, network, limits, who) < 0)
}

spec fn State.can_jump(self, lowered: State, network: Network, limits: [Limit]) -> Bool {
  @fits(network)
    and lowered.fits(network)
    and limits.size == @payouts.size
    and lowered.cash == @cash
    and lowered.opening_price == @opening_price
    and lowered.price == @price
    and every who in 0..limits.size {
      lowered.payouts[who] == limits[who].payout and @passes_check(lowered, network, limits, who)
    }
}

proof fn a_jump_is_not_too_low(earlier: State, lowered: State, network: Network, limits: [Limit]) {
  require earlier.can_jump(lowered, network, limits) and earlier.is_not_too_low(network)

  claim lowered.is_at_most(earlier) and lowered.is_not_too_low(network)

  prove lowered.is_at_most(earlier)

  losses_only_deepen(earlier, lowered, network)
  lower_states_sell_more(earlier, lowered, network)
  prove every who in 0..limits.size {
    lowered.payouts[who] == earlier.payouts[who] or lowered.pays_all_it_has(network, who)
  } by {
    rounding_is_small(who, limits, network.debts)
  }
}

proof fn rounding_is_small(who: Int, limits: [Limit], debts: [Debt]) {
  claim rounding_from(who, limits, debts) >= 0
  claim rounding_to(who, limits, debts) <= owed_to(who, debts) * whole
}

proof fn rounding_is_on_the_debts(network: Network, limits: [Limit], who: Int) {
  require 0 <= who < limits.size == network.books.size

  claim network.books[who].tranches.sum(
    tranche => tranche.owed.units * limits[who].rounding(tranche.rank)
  ) == rounding_from(who, limits, network.debts)

  limit = limits[who]
  if limit.payout is :partial(rank, _) {
    payout.cost_is_paid_on_the_debts(network, who, :partial(rank, fraction: 0))
    payout.cost_is_paid_on_the_debts(network, who, :partial(rank, fraction: limit.rounded_up_by))
    prove network.books[who].tranches.sum(
      tranche => tranche.owed.units * limit.rounding(tranche.rank)
    )
      == payout.cost(:partial(rank, fraction: limit.rounded_up_by), network.books[who].tranches)
        - payout.cost(:partial(rank, fraction: 0), network.books[who].tranches)
    prove rounding_from(who, limits, network.debts)
      == paid_by(who, :partial(rank, fraction: limit.rounded_up_by), network.debts)
        - paid_by(who, :partial(rank, fraction: 0), network.debts)
  }
}
