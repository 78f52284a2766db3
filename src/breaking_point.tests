import random
import ./amounts { Price }
import ./exact_model
import ./samples { bank, network_of, owes, price_shock, random_network, random_shock, wide_case }

test "the tested sizes include both ends, and the one that was asked about" {
  expect sizes_to_test(30, 45.5) == [0, 30, 45.5, 60, 90, 100]
  expect sizes_to_test(50, 50) == [0, 50, 100]
  expect sizes_to_test(0.01, 0).size == 10_001
}

test "a bank that can just pay survives, and the next step brings it down" {
  // The debtor's 100 of holdings have to raise 70 for the bank.
  network = network_of([bank(0), bank(0, 10)], [owes(1, 0, 80), owes(0, none, 70)])
  expect find(network, price_shock(0), sizes_to_test(1, 0)) == BreakingPoint {
    size: 31,
    failure: Failure { institution: 0, round: 2, cause: :contagion, price: 6.9 },
  }

  expect find(network, price_shock(0), sizes_to_test(0.01, 0))?.size == 30.01
  expect find(network, Scenario { shock: 0, target: :cash_and_loans([1]) }, sizes_to_test(1, 0))
    is none
}

test "the run is the same for every tested shock" {
  // With nothing due, the holdings only have to be worth 60. A full run makes the bank sell them.
  (run, fatal): (Percent, Percent) = each((0, 41), (100, 26))
  network = network_of([bank(0, 10)], [owes(0, none, 60, percent_due: 0)], 20)
  expect assess(network, Scenario { shock: 0, target: :price, run }, 1).breaking_point?.size
    == fatal
}

test "the floor is the same for every tested shock, and softens none of them" {
  // The bank needs a price of 6. Its sale takes a fifth off, unless the floor stops that.
  (floor, fatal): (Price, Percent) = each((0, 26), (5.999999, 26), (6, 41), (10, 41))
  network = network_of([bank(0, 10)], [owes(0, none, 60)], 20)
  asked = Scenario { ..price_shock(each(0, 30, 90)), floor }
  expect assess(network, asked, 1).breaking_point?.size == fatal
}

test "a tie that isn't in whole cents leaves a doubt, but the search is still right" {
  // The bank just gets by on a third of 1.00 and two thirds of another, and 3's debt.
  debts = [
    owes(1, 0, 1),
    owes(1, none, 2),
    owes(2, 0, 2),
    owes(2, none, 1),
    owes(3, 0, 7),
    owes(0, none, 8),
  ]
  network = network_of([bank(0), bank(1), bank(1), bank(0, 1)], debts)
  expect not is_harmless(network, price_shock(0), 0)
  expect assess(network, price_shock(0), 1).breaking_point?.size == 31
}

test "an insolvent bank needs no shock" {
  network = network_of([bank(1)], [owes(0, none, 2)])
  expect find(network, price_shock(0), sizes_to_test(1, 0))?.size == 0
}

test "every shock from the breaking point up is fatal, and none below it" (seed: u64) {
  var rng = random.new(seed)
  sizes = sizes_to_test(5, 0)
  for _ in 0..10 {
    network = random_network(edit rng)
    asked = random_shock(edit rng)
    found = find(network, asked, sizes)
    for size in sizes {
      is_fatal = clear(network, Scenario { ..asked, shock: size }).failure_of(0) is not none
      expect is_fatal == (found is some(point) and size >= point.size)
    }
  }
}

test "the search finds what trying every shock in the exact model does" {
  var above_zero = 0
  for seed in 0..300 {
    (network, asked) = wide_case(seed, :plain, 7)
    sizes: List<Percent> = [0, 15, 30, 45, 60, 75, 90, 100, asked.shock]
    fatal = sizes.filter(
      size => exact_model.solve(network, Scenario { ..asked, shock: size }).rounds[0] is not none
    )
    found = assess(network, asked, 15).breaking_point
    expect (seed, found?.size) == (seed, fatal.min())
    if found is some(point) and point.size > 0 { above_zero += 1 }
  }

  expect above_zero >= 10
}

test "a fatal shock is reported, even if rounding hides the failure at every larger one" {
  // The bank just gets by on what leaks from a cycle of billions, until 4 pays that cycle a
  // hundred-millionth of a cent less. This is only noticed if the cycle is still moving then, and
  // any shock to 3 makes it settle earlier.
  cycle = [
    owes(0, none, 0.01),
    owes(1, 0, 0.02),
    owes(1, 2, 1_000_000_000),
    owes(2, 1, 1_000_000_000),
  ]
  payers = [
    owes(3, none, 100),
    owes(3, 1, 0.01, rank: 2),
    owes(4, none, 1_000_000),
    owes(4, 1, 0.01),
  ]
  chain = [owes(5, 6, 0.02), owes(6, 3, 0.01), owes(6, 7, 0.01), owes(7, 4, 0.01)]
  var banks = List.filled(8, bank(0))
  (banks[3], banks[4]) = (bank(100), bank(1_000_000))
  network = network_of(banks, cycle[..] + payers + chain)

  asked = Scenario { shock: each(0, 5, 100), target: :cash_and_loans([3]) }
  expect own_failure(network, asked, 1) is none
  expect assess(network, asked, 1).breaking_point == BreakingPoint {
    size: 0,
    failure: Failure { institution: 0, round: 6, cause: :contagion, price: 10 },
  }
}
