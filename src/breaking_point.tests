import random
import ./samples { bank, network_of, owes, random_network, random_shock }

test "the tested sizes include both ends, and the one that was asked about" {
  expect sizes_to_test(30, 45.5) == [0, 30, 45.5, 60, 90, 100]
  expect sizes_to_test(50, 50) == [0, 50, 100]
  expect sizes_to_test(0.01, 0).size == 10_001
}

test "a bank that can just pay survives, and the next step brings it down" {
  // The debtor's 100 of holdings have to raise 70 for the bank.
  network = network_of([bank(0), bank(0, 10)], [owes(1, 0, 80), owes(0, none, 70)])
  expect find(network, :price, sizes_to_test(1, 0))
    == BreakingPoint { size: 31, failure: Failure { institution: 0, round: 2, price: 6.9 } }
  expect find(network, :price, sizes_to_test(0.01, 0))?.size == 30.01
  expect find(network, :cash([1]), sizes_to_test(1, 0)) is none
}

test "an insolvent bank needs no shock" {
  network = network_of([bank(1)], [owes(0, none, 2)])
  expect find(network, :price, sizes_to_test(1, 0))?.size == 0
}

test "every shock from the breaking point up is fatal, and none below it" (seed: u64) {
  var rng = random.new(seed)
  sizes = sizes_to_test(5, 0)
  for _ in 0..10 {
    network = random_network(edit rng)
    target = random_shock(edit rng).target
    found = find(network, target, sizes)
    for size in sizes {
      is_fatal = clear(network, Shock { size, target }).failure_of(0) is not none
      expect is_fatal == (found is some(point) and size >= point.size)
    }
  }
}
