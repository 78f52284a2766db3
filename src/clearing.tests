import random
import ./amounts { Amount }
import ./network { Asset, Debt }
import ./samples {
  bank, network_of, owes, price_shock, wide_case, wide_network, wide_shock, with_ordinary_sheets,
}

fn Equilibrium.payments(self, network: Network) -> List<Amount> {
  network.debts.map(debt => @state.payouts[debt.debtor].payment(debt))
}

fn Equilibrium.rounds(self) -> List<(Int, Int, Cause)> {
  @failures.map(failure => (failure.round, failure.institution, failure.cause))
}

test "a failure spreads along a chain, a round at a time" {
  debts = [owes(2, 1, 100), owes(1, 0, 100), owes(0, none, 100)]
  network = network_of([bank(10), bank(10), bank(0, 10)], debts)
  expect clear(network, price_shock(0)).rounds() == []

  cleared = clear(network, price_shock(50))
  expect cleared.rounds() == [(1, 2, :direct), (2, 1, :contagion), (3, 0, :contagion)]
  expect cleared.payments(network) == [50, 60, 70]
}

test "a failed institution pays less again when its losses come back to it" {
  debts = [owes(0, 1, 100), owes(0, none, 100), owes(1, 0, 100)]
  network = network_of([bank(30), bank(10)], debts)
  cleared = clear(network, price_shock(0))
  expect cleared.rounds() == [(1, 0, :direct), (2, 1, :contagion)]
  expect cleared.payments(network) == [40, 40, 50]
}

test "a fire sale brings down a holder that's owed nothing" {
  // Alone, its ten units would raise 80.
  (owed, cause): (Amount, Cause) = each((80, :contagion), (80.01, :direct), (90, :direct))
  network = network_of([bank(0, 10), bank(0, 10)], [owes(0, none, owed), owes(1, none, 101)], 40)
  cleared = clear(network, price_shock(0))
  expect cleared.failures == [
    Failure { institution: 1, round: 1, cause: :direct, price: 10 },
    Failure { institution: 0, round: 2, cause, price: 6 },
  ]
  expect cleared.payments(network) == [60, 60]
}

test "a failure by an institution's own sales is direct, though it's in round 2" {
  network = network_of([bank(0, 10)], [owes(0, none, 100)], 10)
  expect clear(network, price_shock(0)).rounds() == [(2, 0, :direct)]
}

test "a failure is direct even if rounding hides it until a debtor defaults" {
  // The shock leaves the first a ten-thousandth of a cent short.
  debts = [owes(0, none, 2_000_000_000_001.01), owes(1, 0, 1)]
  asset = Asset { price: 0.01, fall_if_all_sold: 0 }
  network = Network(asset, [bank(2_000_000_000_000, 1), bank(0)], debts, 0)
  expect clear(network, price_shock(0)).rounds() == [(1, 1, :direct), (2, 0, :contagion)]
  expect clear(network, price_shock(0.01)).rounds() == [(1, 1, :direct), (2, 0, :direct)]
}

test "a loan book counts in full for creditors, but doesn't spare a sale" {
  (loan_book, paid): (Amount, Amount) = each((500, 100), (70, 100), (69.99, 99.99))
  network = network_of([bank(10, 2, loan_book)], [owes(0, none, 100)])
  cleared = clear(network, price_shock(0))
  expect cleared.payments(network) == [paid]
  expect cleared.state.units_sold(network, 0) == 2
}

test "a loan book doesn't shrink the sale that a failure's cause goes by" {
  // Five units would raise 25, which is enough with the loans. But it has to sell all ten.
  network = network_of([bank(0, 10, loan_book: 25)], [owes(0, none, 50)], 100)
  expect clear(network, price_shock(0)).rounds() == [(2, 0, :direct)]
}

test "an institution only sells for what's due, which is rounded down for each debt" {
  (amount, sold): (Amount, Units) = each((10.01, 0), (10.02, 1), (20.01, 1), (20.02, 2))
  network = network_of([bank(10, 10)], List.filled(2, owes(0, none, amount, percent_due: 50)))
  expect clear(network, price_shock(0)).state.units_sold(network, 0) == sold
}

test "being due gives a debt no priority, and a failed debtor pays its recovery on that part now" {
  // The second gets half of the 40 that's due to it, and so has to raise 30.
  debts = [owes(0, none, 100, percent_due: 0), owes(0, 1, 100, percent_due: 40), owes(1, none, 50)]
  network = network_of([bank(0, loan_book: 100), bank(0, 10)], debts)
  cleared = clear(network, price_shock(0))
  expect cleared.payments(network) == [50, 50, 50]
  expect cleared.state.units_sold(network, 1) == 3
}

test "a failed institution sells everything, even with nothing due" {
  (owed, sold): (Amount, Units) = each((100, 0), (100.01, 10))
  network = network_of([bank(0, 10)], [owes(0, none, owed, percent_due: 0)], 20)
  expect clear(network, price_shock(0)).state.units_sold(network, 0) == sold
}

test "a floor can save a holder from a fire sale, or from its own sale alone" {
  // Without a floor the price falls to 6, and to 8 on the first one's sale alone.
  debts = [owes(0, none, 90), owes(1, none, 101), owes(1, 0, 5, rank: 2)]
  network = network_of([bank(0, 10), bank(0, 10)], debts, 40)
  (floor, cause): (Price, Cause?) =
    each((8.499999, :direct), (8.5, :contagion), (8.999999, :contagion), (9, none))
  cleared = clear(network, Scenario { ..price_shock(0), floor })
  expect (cleared.state.price, cleared.failure_of(0)?.cause) == (floor, cause)
}

test "a floor above the shocked price stops the fire sale, but doesn't undo the shock" {
  network = network_of([bank(0, 10)], [owes(0, none, 80)], 40)
  cleared = clear(network, Scenario { ..price_shock(30), floor: each(7, 7.000001, 9, 10) })
  expect cleared.failures == [Failure { institution: 0, round: 1, cause: :direct, price: 7 }]
  expect cleared.state.price == 7
  expect cleared.payments(network) == [70]
}

test "of two equilibria, the one with the higher price is found" {
  // Selling all 100 units would make them worthless, but 12 raise enough at 8.80.
  network = network_of([bank(0, 100)], [owes(0, none, 100)], 100)
  cleared = clear(network, price_shock(0))
  expect cleared.rounds() == []
  expect (cleared.state.price, cleared.state.units_sold(network, 0)) == (8.8, 12)
}

test "rounding doesn't bring down an institution that can just pay" {
  // With no cash, all that 0 pays comes back to it, in thirds.
  debts = [owes(0, 1, 1), owes(1, 2, 1), owes(1, 3, 2), owes(2, 0, 5), owes(3, 0, 5)]
  network = network_of([bank(0), bank(0), bank(0), bank(0)], debts)
  cleared = clear(network, price_shock(0))
  expect cleared.rounds() == [(1, 1, :direct), (1, 2, :direct), (1, 3, :direct)]
  expect cleared.payments(network) == [1, 0.33, 0.66, 0.33, 0.66]
}

test "a cent's gap drains a cycle of billions, without a pass for each cent" {
  debts = [owes(0, none, 1), owes(0, 1, 1_000_000_000, rank: 2), owes(1, 0, 1_000_000_000)]
  network = network_of([bank(0.99), bank(0)], debts)
  expect clear(network, price_shock(0)).payments(network) == [0.99, 0, 0]
}

test "a cycle of millions that leaks a little pays what comes into it" {
  debts = [owes(0, none, 1), owes(0, 1, 10_000_000), owes(1, 0, 10_000_000)]
  network = network_of([bank(0.25), bank(0)], debts)
  expect clear(network, price_shock(0)).payments(network) == [0.25, 2_500_000, 2_500_000]
}

test "a long ring drains, whichever way round it's listed" {
  step = each(1, 99)
  var debts: List<Debt> = [owes(0, none, 0.01)]
  for debtor in 0..100 {
    debts.push(owes(debtor, (debtor + step) % 100, 1_000_000_000, rank: 2))
  }

  network = network_of(List.filled(100, bank(0)), debts)
  cleared = clear(network, price_shock(0))
  expect cleared.failures.size == 100
  expect cleared.payments(network).all(payment => payment == 0)
}

test "a larger run never saves an institution" {
  var made_worse = 0
  for seed in 0..500 {
    var rng = random.new(u64(seed))
    network = with_ordinary_sheets(wide_network(edit rng, 7), edit rng)
    scenario = wide_shock(edit rng, network)
    var earlier = clear(network, scenario).failures
    for tenths in 1..=10 {
      cleared = clear(network, Scenario { ..scenario, run: Percent(10 * tenths) })
      saved = earlier.filter(failure => cleared.failure_of(failure.institution) is none)
      expect (seed, saved) == (seed, [])
      if cleared.failures.size > earlier.size { made_worse += 1 }
      earlier = cleared.failures
    }
  }

  expect made_worse >= 20
}

test "raising the floor never brings down an institution, or changes round 1" {
  var made_better = 0
  for seed in 0..500 {
    (network, scenario) = wide_case(seed, :ordinary, 7)
    var earlier = clear(network, scenario)
    for tenths in 1..=10 {
      floor: Price = Price.units(network.asset.price.units * tenths / 10)
      cleared = clear(network, Scenario { ..scenario, floor })
      harmed = cleared.failures.filter(failure => earlier.failure_of(failure.institution) is none)
      expect (seed, harmed) == (seed, [])
      expect (seed, cleared.failures.filter(failure => failure.round == 1))
        == (seed, earlier.failures.filter(failure => failure.round == 1))
      if cleared.failures.size < earlier.failures.size { made_better += 1 }
      earlier = cleared
    }
  }

  expect made_better >= 20
}
