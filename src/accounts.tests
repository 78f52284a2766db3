import ./clearing { clear }
import ./payout { whole }
import ./samples { bank, network_of, owes, price_shock }

test "a debtor's shortfall is its creditors' loss" {
  debts = [owes(0, 1, 10), owes(0, 1, 8, rank: 2), owes(0, none, 4, rank: 2), owes(1, 0, 3)]
  accounts =
    tally(network_of([bank(0), bank(0)], debts), [:partial(rank: 2, fraction: whole / 4), :in_full])
  expect accounts == [
    Account { owed: 22, paid: 13, credit_loss: 0 },
    Account { owed: 3, paid: 3, credit_loss: 6 },
  ]
  expect accounts.map(account => account.shortfall()) == [9, 0]
}

test "an institution that's a cent short has a shortfall of a cent, however many debts it has" {
  count = each(1, 2, 10_000)
  debts = List.filled(count, owes(0, 1, Money(1_000_000 / count)))
  network = network_of([bank(999_999.99), bank(0)], debts)
  accounts = tally(network, clear(network, price_shock(0)).state.payouts)
  expect (accounts[0].shortfall(), accounts[1].credit_loss) == (0.01, 0.01)
}
