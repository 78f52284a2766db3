// Checks the shortcut's limits, and jumps to them only if they can't be below the equilibrium.
//
// The check is that each institution whose payout would be lowered still pays out more than it has.
// Money that goes round a cycle only comes back as it left, so those institutions couldn't support
// higher payouts by all paying each other more.
part of clearing

// A payout whose recovery was worked out to 36 places, and rounded up to 18. The check is made on
// all 36, since a large cycle would magnify the rounding.
pub data Limit { payout: Payout, rounded_up_by: PartialRecovery = 0 }

// Returns false, and changes nothing, if the limits fail the check.
fn State.jump_to(edit self, network: Network, limits: [Limit]) -> Bool {
  proved require @fits(network)
  proved require @is_not_too_low(network)
  require limits.size == @payouts.size
  claim @is_at_most(old self) and @is_not_too_low(network)
  claim every who in 0..@payouts.size {
    (@payouts[who] is :in_full) == ((old @payouts)[who] is :in_full)
  }

  lowered = State { ..self, payouts: limits.map(limit => limit.payout) }
  for who, limit in limits {
    if limit.payout == @payouts[who] and limit.rounded_up_by == 0 { continue }
    if not limit.can_replace(@payouts[who]) { return false }
    if not lowered.overpays(network, limits, who) { return false }
  }

  proof a_jump_is_not_too_low(self, lowered, network, limits)
  self = lowered
  true
}

// A jump only lowers the payouts of those who have already failed, and never to less than nothing.
fn Limit.can_replace(self, payout: Payout) -> Bool {
  :partial(_, fraction) = @payout else return false
  payout is not :in_full and not payout.is_below(@payout) and (fraction > 0 or @rounded_up_by == 0)
}

// Returns true if the institution would pay more than it has, with the limits' rounding taken back.
// The state's payouts are those of the limits.
fn State.overpays(self, network: Network, limits: [Limit], who: Size) -> Bool {
  proved require @fits(network) and limits.size == @payouts.size
  claim result == (fine_surplus(self, network, limits, who) < 0)

  book = network.books[who]
  limit = limits[who]
  paid = limit.payout.total(book.tranches)
  rounding_paid =
    book.tranches.sum(tranche => i128(tranche.owed.units) * limit.rounding(tranche.rank))
  rounding_received =
    book.loans.sum(loan => i128(loan.amount.units) * limits[loan.debtor].rounding(loan.rank))

  proof payout.cost_is_paid_on_the_debts(network, who, limit.payout)
  proof loans_add_up(
    network,
    who,
    loan => loan.amount.units * rounding_of(limits, loan.debtor, loan.rank),
  )
  proof rounding_is_on_the_debts(network, limits, who)
  prove rounding_received == rounding_to(who, limits, network.debts)

  // Multiplying the left side by `whole` would overflow, so this divides the right, rounding down.
  paid - @funds(network, who) > (rounding_paid - rounding_received).floor_div(whole)
}

pub fn Limit.rounding(self, debt_rank: Int) -> PartialRecovery {
  if @payout is :partial(rank, _) and rank == debt_rank { @rounded_up_by } else { 0 }
}
