// Payouts with their rounding taken back.
//
// Clearing rounds each recovery up to 18 places, which is too coarse for two checks. A large cycle
// would magnify the rounding in a jump, and a survivor with nothing to spare may owe its survival
// to it.
import ./amounts { Amount, Rank }
import ./network { Debt, Network, Tranche, receivables_add_up }
import ./payout { Funds, PartialRecovery, Payout, affordable, paid_by, whole }

// The recovery on the rank that's paid in part was rounded up by `rounding / divisor` of a part.
// The default divisor gives a recovery to 36 places, and others give fractions such as a third.
pub data FinePayout { rounded: Payout, rounding: PartialRecovery = 0, divisor: Int = whole }
  where rounding < divisor, rounding == 0 or (rounded is :partial(_, fraction) and fraction > 0)

// Returns the payout that comes to this total, unless that's within rounding of a whole rank.
pub fn FinePayout.of(total: Funds, tranches: [Tranche]) -> FinePayout {
  rounded = affordable(tranches, total)
  if rounded is not :partial(_, fraction) or fraction == 0 { return FinePayout { rounded } }

  rounding = Int(rounded.total(tranches) - total)
  FinePayout { rounded, rounding, divisor: rounded.open_tranche(tranches).owed.units }
}

pub fn FinePayout.rounding_at(self, debt_rank: Int) -> PartialRecovery {
  if @rounded is :partial(rank, _) and rank == debt_rank { @rounding } else { 0 }
}

// Returns what rounding adds to the payment on this amount, as Funds times the divisor.
fn FinePayout.rounding_on(self, amount: Amount, rank: Rank) -> i128 {
  i128(amount.units) * @rounding_at(rank)
}

// Returns the same as Funds, rounded up.
fn FinePayout.most_rounding_on(self, amount: Amount, rank: Rank) -> Funds {
  claim result == @most_rounding(amount.units, rank)

  rounding = @rounding_on(amount, rank)
  if rounding == 0 { 0 } else { (rounding + @divisor - 1) / @divisor }
}

// Returns what rounding adds to all that the institution pays, as Funds times its divisor.
pub fn rounding_paid(network: Network, payouts: [FinePayout], who: Size) -> i128 {
  require who < payouts.size == network.books.size
  claim result == rounding_from(who, payouts, network.debts)

  proof rounding_is_on_the_debts(network, payouts, who)
  network.books[who].tranches.sum(tranche => payouts[who].rounding_on(tranche.owed, tranche.rank))
}

// Returns what rounding adds to all that the institution is paid, as Funds times the divisor. So
// it's for payouts that all have the same one.
pub fn rounding_received(network: Network, payouts: [FinePayout], who: Size) -> i128 {
  require who < payouts.size == network.books.size
  claim result == rounding_to(who, payouts, network.debts)

  proof receivables_add_up(
    network,
    who,
    receivable => receivable.amount.units
      * rounding_of(payouts, receivable.debtor, receivable.rank),
  )
  network.books[who].receivables.sum(
    receivable => payouts[receivable.debtor].rounding_on(receivable.amount, receivable.rank)
  )
}

// Returns no less than rounding adds to what the institution is paid, in all and now, whatever the
// divisors. It's exact if those payments are whole cents.
pub fn most_rounding_received(
  network: Network,
  payouts: [FinePayout],
  who: Size,
) -> (Funds, Funds) {
  require who < payouts.size == network.books.size
  claim result.0 == most_rounding_to(who, payouts, network.debts)
  claim result.1 == most_rounding_now_to(who, payouts, network.debts)

  proof receivables_add_up(
    network,
    who,
    receivable => most_rounding_of(
      payouts, receivable.debtor, receivable.amount.units, receivable.rank,
    ),
  )
  proof receivables_add_up(
    network,
    who,
    receivable => most_rounding_of(
      payouts, receivable.debtor, receivable.due.units, receivable.rank,
    ),
  )
  receivables = network.books[who].receivables
  in_all = receivables.sum(
    receivable => payouts[receivable.debtor].most_rounding_on(receivable.amount, receivable.rank)
  )
  now = receivables.sum(
    receivable => payouts[receivable.debtor].most_rounding_on(receivable.due, receivable.rank)
  )
  (in_all, now)
}

// The terms below are those same sums for claims, which go by the network's list of debts.

pub spec fn rounding_of(payouts: [FinePayout], debtor: Int, rank: Rank) -> Int {
  fine = payouts.get(debtor) else return 0
  fine.rounding_at(rank)
}

pub spec fn rounding_in(payouts: [FinePayout], debt: Debt) -> Int {
  debt.amount.units * rounding_of(payouts, debt.debtor, debt.rank)
}

pub spec fn rounding_from(who: Int, payouts: [FinePayout], debts: [Debt]) -> Int {
  debts.sum(debt => if debt.debtor == who { rounding_in(payouts, debt) } else { 0 })
}

pub spec fn rounding_to(who: Int, payouts: [FinePayout], debts: [Debt]) -> Int {
  debts.sum(debt => if debt.creditor == who { rounding_in(payouts, debt) } else { 0 })
}

spec fn FinePayout.most_rounding(self, cents: Int, rank: Rank) -> Int {
  (cents * @rounding_at(rank) + @divisor - 1) / @divisor
}

pub spec fn most_rounding_of(payouts: [FinePayout], debtor: Int, cents: Int, rank: Rank) -> Int {
  fine = payouts.get(debtor) else return 0
  fine.most_rounding(cents, rank)
}

pub spec fn most_rounding_to(who: Int, payouts: [FinePayout], debts: [Debt]) -> Int {
  debts.sum(debt => if debt.creditor == who {
    most_rounding_of(payouts, debt.debtor, debt.amount.units, debt.rank)
  } else {
    0
  })
}

pub spec fn most_rounding_now_to(who: Int, payouts: [FinePayout], debts: [Debt]) -> Int {
  debts.sum(debt => if debt.creditor == who {
    most_rounding_of(payouts, debt.debtor, debt.cents_due(), debt.rank)
  } else {
    0
  })
}

proof fn rounding_is_on_the_debts(network: Network, payouts: [FinePayout], who: Int) {
  require 0 <= who < payouts.size == network.books.size

  spec (fine, tranches) = (payouts[who], network.books[who].tranches)
  spec on_tranches = tranches.sum(tranche => tranche.owed.units * fine.rounding_at(tranche.rank))
  claim on_tranches == rounding_from(who, payouts, network.debts)

  // The rounding is the difference between two payouts at that rank.
  if fine.rounded is :partial(rank, _) {
    (more, less) =
      (Payout.partial(rank, fraction: fine.rounding), Payout.partial(rank, fraction: 0))
    payout.cost_is_paid_on_the_debts(network, who, more)
    payout.cost_is_paid_on_the_debts(network, who, less)
    prove on_tranches == payout.cost(more, tranches) - payout.cost(less, tranches)
    prove rounding_from(who, payouts, network.debts)
      == paid_by(who, more, network.debts) - paid_by(who, less, network.debts)
  }
}
