// Checks the shortcut's limits, and jumps to them only if they can't be below the equilibrium.
//
// The check is that each institution whose payout would be lowered still pays out more than it has.
// Money that goes round a cycle only comes back as it left, so those institutions couldn't support
// higher payouts by all paying each other more. It's made with recoveries to 36 places.
part of clearing

// Returns false, and changes nothing, if the limits fail the check.
fn State.jump_to(edit self, network: Network, limits: [FinePayout]) -> Bool {
  proved require @fits(network)
  proved require @is_not_too_low(network)
  claim @is_at_most(old self) and @is_not_too_low(network)
  claim every who in 0..@payouts.size {
    (@payouts[who] is :in_full) == ((old @payouts)[who] is :in_full)
  }

  lowered = @lowered_to(limits)
  funds = List.filled_by(limits.size, who => lowered.funds(network, who))
  if not @can_jump_to(network, limits, funds) { return false }

  proof a_jump_is_not_too_low(self, lowered, network, limits)
  self = lowered
  true
}

fn State.lowered_to(self, limits: [FinePayout]) -> State {
  require limits.size == @payouts.size

  State { ..self, payouts: limits.map(limit => limit.rounded) }
}

// This is the check. The funds are what each institution would have after the jump.
fn State.can_jump_to(self, network: Network, limits: [FinePayout], funds: [Funds]) -> Bool {
  proved require @fits(network) and funds.size == limits.size
  require limits.size == @payouts.size and limits.all(limit => limit.divisor == whole)
  claim if result {
    every who in 0..limits.size { @passes_check(network, limits, who, funds[who]) }
  }

  for who, limit in limits {
    if limit.rounded == @payouts[who] and limit.rounding == 0 { continue }
    if not can_replace(@payouts[who], limit.rounded) { return false }
    if not overpays(network, limits, who, funds[who]) { return false }
  }

  true
}

// A jump only lowers the payouts of those who have already failed.
fn can_replace(payout: Payout, lower: Payout) -> Bool {
  payout is not :in_full and not payout.is_below(lower)
}

// Returns true if the institution would pay more than its funds, with the rounding taken back.
fn overpays(network: Network, limits: [FinePayout], who: Size, funds: Funds) -> Bool {
  proved require who < limits.size == network.books.size
  claim result == (fine_surplus(network, limits, who, funds) < 0)

  paid = limits[who].rounded.total(network.books[who].tranches)
  proof payout.cost_is_paid_on_the_debts(network, who, limits[who].rounded)
  rounding = rounding_paid(network, limits, who) - rounding_received(network, limits, who)

  // Multiplying the left side by `whole` would overflow, so this divides the right, rounding down.
  paid - funds > rounding.floor_div(whole)
}
