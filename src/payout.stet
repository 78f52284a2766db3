// How an institution shares what it has among its creditors.
import ./amounts { Amount, Money, Rank }
import ./network { Debt, Tranche }

// A recovery is the fraction of a debt that's paid, in parts of `whole`.
pub const whole = 1_000_000_000_000_000_000
pub type Recovery = Int where 0 <= it <= whole

// Money in parts of a cent, with `whole` parts to the cent, so that any recovery on any debt is
// exact. Rounding each payment to a cent would lose a little every time round a cycle of debts, and
// bring down institutions that can just pay.
pub type Funds = i128

pub fn funds_of(amount: Money) -> Funds { i128(amount.units) * whole }

// A partial payout pays the ranks before `rank` in full, a fraction of that rank, and nothing
// after.
pub type Payout = in_full | partial(rank: Rank, fraction: PartialRecovery)
pub type PartialRecovery = Int where 0 <= it < whole

// Returns the most that the funds can pay. The fraction is rounded up, so that rounding never
// causes a failure.
pub fn affordable(tranches: [Tranche], funds: Funds) -> Payout {
  require funds >= 0

  var left = funds
  for tranche in tranches {
    owed = i128(tranche.owed.units)
    if owed > 0 and left <= owed * (whole - 1) {
      return :partial(rank: tranche.rank, fraction: Int((left + owed - 1) / owed))
    }

    left = max(left - funds_of(tranche.owed), 0)
  }

  :in_full
}

pub fn Payout.recovery(self, debt_rank: Rank) -> Recovery {
  :partial(rank, fraction) = self else return whole
  if debt_rank < rank { whole } else if debt_rank == rank { fraction } else { 0 }
}

pub fn Payout.is_below(self, other: Payout) -> Bool {
  :partial(rank, fraction) = self else return false
  :partial(other_rank, other_fraction) = other else return true
  rank < other_rank or (rank == other_rank and fraction < other_fraction)
}

pub fn Payout.exact_payment(self, debt: Debt) -> Funds {
  i128(debt.amount.units) * @recovery(debt.rank)
}

// Returns the payment as it's reported, rounded down to a cent.
pub fn Payout.payment(self, debt: Debt) -> Amount { Money.units(Int(@exact_payment(debt) / whole)) }
