import ./payout { whole }
import ./samples { bank, network_of, owes }

test "a debtor's shortfall is its creditors' loss" {
  debts = [owes(0, 1, 10), owes(0, 1, 8, rank: 2), owes(0, none, 4, rank: 2), owes(1, 0, 3)]
  accounts =
    tally(network_of([bank(0), bank(0)], debts), [:partial(rank: 2, fraction: whole / 4), :in_full])
  expect accounts == [
    Account { owed: 22, paid: 13, credit_loss: 0 },
    Account { owed: 3, paid: 3, credit_loss: 6 },
  ]
  expect accounts.map(account => account.shortfall()) == [9, 0]
}
