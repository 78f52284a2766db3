// How an institution shares what it has among its creditors.
import ./amounts { Amount, Money, Rank }
import ./network {
  Debt, Network, Tranche, cents_owed, cents_owed_through, is_in_rank_order, owed_by, owed_through,
  total_owed,
}

// A recovery is the fraction of a debt that's paid, in parts of `whole`.
pub const whole = 1_000_000_000_000_000_000
pub type Recovery = Int where 0 <= it <= whole

// Money in parts of a cent, with `whole` parts to the cent, so that any recovery on any debt is
// exact. Rounding each payment to a cent would lose a little every time round a cycle of debts, and
// bring down institutions that can just pay.
pub type Funds = i128

pub fn funds_of(amount: Money) -> Funds { i128(amount.units) * whole }

pub fn round_down(funds: Funds) -> Money { Money.units(Int(funds.floor_div(whole))) }

pub fn round_up(funds: Funds) -> Money { round_down(funds + whole - 1) }

// A partial payout pays the ranks before `rank` in full, a fraction of that rank, and nothing
// after.
pub type Payout = in_full | partial(rank: Rank, fraction: PartialRecovery)
pub type PartialRecovery = Int where 0 <= it < whole

// Returns the most that the funds can pay. The fraction is rounded up, so that rounding never
// causes a failure. The funds are only negative if that rounding was held back from them.
pub fn affordable(tranches: [Tranche], funds: Funds) -> Payout {
  require funds >= 0 or funds >= -most_rounding(tranches)

  // Rounding never brings down an institution that can pay all that it owes.
  claim if funds >= cents_owed(tranches) * whole { result is :in_full }

  // The payout uses up the funds, and exceeds them by at most one part in `whole` of what's owed.
  claim if is_in_rank_order(tranches) {
    cost(result, tranches) <= funds + cents_owed(tranches)
      and (result is :in_full or cost(result, tranches) >= funds)
  }

  // A partial payout leaves something unpaid.
  claim if is_in_rank_order(tranches) and result is not :in_full {
    cost(result, tranches) < cents_owed(tranches) * whole
  }

  var left = max(funds, 0)
  for at, tranche in tranches {
    invariant left >= 0 and left >= funds - cents_owed(tranches[..at]) * whole
    invariant left <= max(funds, 0) - cents_owed(tranches[..at]) * (whole - 1)

    owed = i128(tranche.owed.units)
    if owed > 0 and left <= owed * (whole - 1) {
      fraction: PartialRecovery = Int((left + owed - 1) / owed)
      proof cost_of_partial(tranches, at, fraction)
      return :partial(rank: tranche.rank, fraction)
    }

    left = max(left - funds_of(tranche.owed), 0)
  }

  proof cost_in_full(:in_full, tranches)
  :in_full
}

// Returns the most that rounding adds to a payout: one part in `whole` of what's owed.
pub fn most_rounding(tranches: [Tranche]) -> Funds {
  claim result == cents_owed(tranches)

  total_owed(tranches).units
}

pub fn Payout.total(self, tranches: [Tranche]) -> Funds {
  claim result == cost(self, tranches)

  tranches.sum(tranche => i128(tranche.owed.units) * @recovery(tranche.rank))
}

pub fn Payout.recovery(self, debt_rank: Rank) -> Recovery {
  :partial(rank, fraction) = self else return whole
  if debt_rank < rank { whole } else if debt_rank == rank { fraction } else { 0 }
}

// Returns the tranche that's paid in part. For a payout in full it's the last, which would be the
// first to lose.
pub fn Payout.open_tranche(self, tranches: [Tranche]) -> Tranche {
  tranches.last_where(tranche => self is not :partial(rank, _) or tranche.rank == rank)
    else panic("a failed institution owes something at its payout's rank")
}

pub fn Payout.is_below(self, other: Payout) -> Bool {
  :partial(rank, fraction) = self else return false
  :partial(other_rank, other_fraction) = other else return true
  rank < other_rank or (rank == other_rank and fraction < other_fraction)
}

// Returns what's paid on a debt of this rank, or on a part of one.
pub fn Payout.recovered(self, amount: Amount, rank: Rank) -> Funds {
  i128(amount.units) * @recovery(rank)
}

pub fn Payout.exact_payment(self, debt: Debt) -> Funds { @recovered(debt.amount, debt.rank) }

// Returns the payment as it's reported, rounded down to a cent.
pub fn Payout.payment(self, debt: Debt) -> Amount {
  // No more is paid than is owed.
  claim 0 <= result <= debt.amount

  // It's the rank's recovery on the debt, to within a cent.
  claim result.units * whole
    <= debt.amount.units * @recovery(debt.rank)
    < (result.units + 1) * whole

  Money.units(Int(@exact_payment(debt) / whole))
}

// Neither of two creditors of equal rank is as much as a cent behind the other's fraction.
pub proof fn equal_ranks_recover_alike(payout: Payout, one: Debt, other: Debt) {
  require one.rank == other.rank and other.amount > 0

  claim payout.payment(other).units * one.amount.units
    < (payout.payment(one).units + 1) * other.amount.units
}

pub proof fn earlier_ranks_are_paid_first(payout: Payout, senior: Debt, junior: Debt) {
  require senior.rank < junior.rank

  claim payout.payment(senior) == senior.amount or payout.payment(junior) == 0
}

// What the payout comes to, in parts of a cent.
pub spec fn cost(payout: Payout, tranches: [Tranche]) -> Int {
  tranches.sum(tranche => tranche.owed.units * payout.recovery(tranche.rank))
}

proof fn cost_in_full(payout: Payout, tranches: [Tranche]) {
  require every tranche in tranches { payout.recovery(tranche.rank) == whole }

  claim cost(payout, tranches) == cents_owed(tranches) * whole

  if tranches.size > 0 { cost_in_full(payout, tranches[..tranches.size - 1]) }
}

proof fn cost_of_partial(tranches: [Tranche], at: Int, fraction: PartialRecovery) {
  require 0 <= at < tranches.size

  spec payout = Payout.partial(rank: tranches[at].rank, fraction)
  claim if is_in_rank_order(tranches) {
    cost(payout, tranches)
      == cents_owed(tranches[..at]) * whole + tranches[at].owed.units * fraction
  }

  if is_in_rank_order(tranches) { cost_in_full(payout, tranches[..at]) }
}

pub proof fn a_lower_payout_costs_no_more(lower: Payout, higher: Payout, tranches: [Tranche]) {
  claim higher.is_below(lower) or cost(lower, tranches) <= cost(higher, tranches)
}

// What the payout comes to on an institution's debts, in parts of a cent.
pub spec fn paid_by(who: Int, payout: Payout, debts: [Debt]) -> Int {
  debts.sum(debt => if debt.debtor == who {
    debt.amount.units * payout.recovery(debt.rank)
  } else {
    0
  })
}

pub proof fn cost_is_paid_on_the_debts(network: Network, who: Int, payout: Payout) {
  require 0 <= who < network.books.size

  claim cost(payout, network.books[who].tranches) == paid_by(who, payout, network.debts)

  tranches = network.books[who].tranches
  if payout is :partial(rank, fraction) {
    cost_by_rank(rank, fraction, tranches)
    paid_by_rank(rank, fraction, who, network.debts)
  } else {
    cost_in_full(payout, tranches)
    paid_in_full(who, network.debts)
  }
}

proof fn cost_by_rank(rank: Rank, fraction: PartialRecovery, tranches: [Tranche]) {
  claim cost(:partial(rank, fraction), tranches)
    == cents_owed_through(rank - 1, tranches) * (whole - fraction)
      + cents_owed_through(rank, tranches) * fraction
}

proof fn paid_by_rank(rank: Rank, fraction: PartialRecovery, who: Int, debts: [Debt]) {
  claim paid_by(who, :partial(rank, fraction), debts)
    == owed_through(rank - 1, who, debts) * (whole - fraction)
      + owed_through(rank, who, debts) * fraction
}

pub proof fn paid_in_full(who: Int, debts: [Debt]) {
  claim paid_by(who, :in_full, debts) == owed_by(who, debts) * whole
}
