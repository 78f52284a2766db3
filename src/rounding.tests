// These tests mark where rounding begins to hide a failure, as README.md describes it.
import ./amounts { Amount }
import ./clearing { clear }
import ./exact_model
import ./network { Asset, Debt, Network }
import ./samples { bank, network_of, owes, price_shock }
import ./scenario { Scenario }

// Returns how many fail in the program, and how many would with exact fractions.
fn failure_counts(network: Network, scenario: Scenario) -> (Int, Int) {
  exact = exact_model.solve(network, scenario)
  (clear(network, scenario).failures.size, exact.rounds.count(round => round is not none))
}

test "rounding the price up hides a gap of less than a millionth for each unit that's held" {
  // Unrounded, the shock would leave the holdings worth 977,777,460.
  (owed, failures): (Amount, Int) = each((977_778_000, 0), (977_778_000.01, 1))
  asset = Asset { price: 0.987654, fall_if_all_sold: 0 }
  network = Network(asset, [bank(0, 1_000_000_000)], [owes(0, none, owed)], 0)
  expect clear(network, price_shock(1)).failures.size == failures
}

test "the smallest gap that a shock can leave is noticed in debts of up to a trillion" {
  (owed, counts): (Amount, (Int, Int)) =
    each((1_000_000_000_000, (1, 1)), (1_000_000_000_000.01, (0, 1)))
  institutions = [bank(owed - 0.01, 1)]
  network =
    Network(Asset { price: 0.01, fall_if_all_sold: 0 }, institutions, [owes(0, none, owed)], 0)
  expect failure_counts(network, price_shock(0.01)) == counts
}

test "a cent's loss is followed down a chain until it's diluted past 18 places" {
  (length, owed, counts): (Int, Amount, (Int, Int)) = each(
    (2, 10_000_000, (2, 2)),
    (2, 10_000_000.01, (1, 2)),
    (3, 10_000, (3, 3)),
    (3, 10_000.01, (2, 3)),
    (10, 1, (9, 10)),
  )

  // Each owes the next a cent. Only the first lacks that cent, and none has anything to spare.
  var debts = List<Debt>()
  for who in 0..length {
    next: Size? = if who + 1 < length { who + 1 } else { none }
    debts += [owes(who, next, 0.01), owes(who, none, owed - 0.01)]
  }

  network = network_of(List.filled(length, bank(owed - 0.01)), debts)
  expect failure_counts(network, price_shock(0)) == counts
}

test "a cycle that leaks too little to notice keeps paying" {
  (owed, counts): (Amount, (Int, Int)) = each((10_000_000, (2, 2)), (1_000_000_000, (1, 2)))
  debts = [owes(0, 1, owed), owes(0, none, 0.75), owes(1, 0, 0.40)]
  expect failure_counts(network_of([bank(0), bank(0)], debts), price_shock(0)) == counts
}
