// Adds up, in cents, what each institution owes, pays and loses.
import ./amounts { Money }
import ./network { Debt, Network }
import ./payout { Payout, paid_by, whole }

pub data Account {
  owed: Money = 0,
  paid: Money = 0,
  credit_loss: Money = 0,  // What its own debtors leave unpaid.
}

pub fn Account.shortfall(self) -> Money {
  claim result.units + @paid.units == @owed.units

  @owed - @paid
}

// Returns an account for each institution, given each one's payout.
pub fn tally(network: Network, payouts: [Payout]) -> List<Account> {
  require payouts.size == network.institutions.size
  claim result.size == network.institutions.size

  // No institution pays more than it owes, and what it owes is the sum of its debts.
  claim every account in result { 0 <= account.paid <= account.owed }
  claim every who in 0..result.size {
    result[who].owed.units
      == network.debts.sum(debt => if debt.debtor == who { debt.amount.units } else { 0 })
  }

  // What it pays and loses add up the payments that are reported for each debt.
  claim every who in 0..result.size {
    result[who].paid.units
      == network.debts.sum(debt => if debt.debtor == who { cents_paid(payouts, debt) } else { 0 })
  }

  claim every who in 0..result.size {
    result[who].credit_loss.units == network.debts.sum(debt => if debt.creditor == who {
      debt.amount.units - cents_paid(payouts, debt)
    } else {
      0
    })
  }

  // What it pays and loses are within a cent of the equilibrium's, however many debts make them up.
  claim every who in 0..result.size {
    0 <= paid_by(who, payouts[who], network.debts) - result[who].paid.units * whole < whole
  }

  claim every who in 0..result.size {
    0 <= result[who].credit_loss.units * whole - lost_by(who, payouts, network.debts) < whole
  }

  var accounts = List.filled(network.institutions.size, Account {})
  for debt in network.debts {
    paid = payouts[debt.debtor].payment(debt)
    accounts[debt.debtor].owed += debt.amount
    accounts[debt.debtor].paid += paid
    if debt.creditor is some(creditor) { accounts[creditor].credit_loss += debt.amount - paid }
  }

  accounts
}

spec fn cents_paid(payouts: [Payout], debt: Debt) -> Int {
  payout = payouts.get(debt.debtor) else return 0
  payout.payment(debt).units
}

// What the institution's debtors leave unpaid, in parts of a cent.
spec fn lost_by(who: Int, payouts: [Payout], debts: [Debt]) -> Int {
  debts.sum(debt => if debt.creditor == who and payouts.get(debt.debtor) is some(payout) {
    debt.amount.units * (whole - payout.recovery(debt.rank))
  } else {
    0
  })
}
