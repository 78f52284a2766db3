// Adds up what each institution owes, pays and loses. Only the totals are rounded to a cent.
import ./amounts { Money }
import ./network { Debt, Network, owed_by }
import ./payout { Funds, Payout, funds_of, paid_by, round_down, round_up, whole }

pub data Account {
  owed: Money,
  paid: Money,
  credit_loss: Money,  // What its own debtors leave unpaid.
}

pub fn Account.shortfall(self) -> Money {
  claim result.units + @paid.units == @owed.units

  @owed - @paid
}

// Returns an account for each institution, given each one's payout.
pub fn tally(network: Network, payouts: [Payout]) -> List<Account> {
  require payouts.size == network.institutions.size
  claim result.size == network.institutions.size

  // No institution pays more than it owes, and what it owes is the sum of its debts.
  claim every account in result { 0 <= account.paid <= account.owed }
  claim every who in 0..result.size { result[who].owed.units == owed_by(who, network.debts) }

  // What it pays and loses are within a cent of the equilibrium's, however many debts make them up.
  claim every who in 0..result.size {
    0 <= paid_by(who, payouts[who], network.debts) - result[who].paid.units * whole < whole
  }

  claim every who in 0..result.size {
    0 <= result[who].credit_loss.units * whole - lost_by(who, payouts, network.debts) < whole
  }

  exact_accounts(network, payouts).map(account => account.rounded())
}

data ExactAccount { owed: Money = 0, paid: Funds = 0, lost: Funds = 0 }

fn exact_accounts(network: Network, payouts: [Payout]) -> List<ExactAccount> {
  proved require payouts.size == network.institutions.size
  claim result.size == payouts.size
  claim every account in result { 0 <= account.paid <= account.owed.units * whole }
  claim every account in result { account.lost >= 0 }
  claim every who in 0..result.size { result[who].owed.units == owed_by(who, network.debts) }
  claim every who in 0..result.size {
    result[who].paid == paid_by(who, payouts[who], network.debts)
  }

  claim every who in 0..result.size { result[who].lost == lost_by(who, payouts, network.debts) }

  var accounts = List.filled(payouts.size, ExactAccount {})
  for debt in network.debts {
    paid = payouts[debt.debtor].exact_payment(debt)
    accounts[debt.debtor].owed += debt.amount
    accounts[debt.debtor].paid += paid
    if debt.creditor is some(creditor) { accounts[creditor].lost += funds_of(debt.amount) - paid }
  }

  accounts
}

// What's unpaid is rounded up, so that even a part of a cent shows.
fn ExactAccount.rounded(self) -> Account {
  Account { owed: @owed, paid: round_down(@paid), credit_loss: round_up(@lost) }
}

// What the institution's debtors leave unpaid, in parts of a cent.
pub spec fn lost_by(who: Int, payouts: [Payout], debts: [Debt]) -> Int {
  debts.sum(debt => if debt.creditor == who and payouts.get(debt.debtor) is some(payout) {
    debt.amount.units * (whole - payout.recovery(debt.rank))
  } else {
    0
  })
}
