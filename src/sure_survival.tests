import random
import ./exact_model
import ./samples { bank, network_of, owes, price_shock, tied_network, wide_case }

// A doubt only costs time, as the search then tries each shock in turn.
test "nearly every survivor is sure to survive, and nobody whose failure is hidden" {
  var sure = 0, doubted = 0
  for seed in 0..300 {
    (network, scenario) = wide_case(seed, :plain, 13)
    for who, round in exact_model.solve(network, scenario).rounds {
      is_sure = is_sure_to_survive(network, scenario, who)
      expect round is none or not is_sure
      if is_sure { sure += 1 } else if round is none { doubted += 1 }
    }
  }

  expect sure >= 500 and doubted * 100 <= sure

  debts = [owes(0, 1, 1_000_000_000), owes(0, none, 0.75), owes(1, 0, 0.40)]
  expect not is_sure_to_survive(network_of([bank(0), bank(0)], debts), price_shock(0), 1)
}

test "survival is sure with nothing to spare, or beside another that has nothing to spare" {
  // The first pays a third, which is rounded, and the second can just pay from that or its cash.
  (creditor, cash, who): (Size?, Amount, Size) = each((none, 1, 1), (1, 0, 2))
  network = network_of([bank(1), bank(cash), bank(1)], [owes(0, creditor, 3), owes(1, none, 1)])
  expect is_sure_to_survive(network, price_shock(0), who)
}

test "every survivor is sure to survive if the payments are whole cents, whatever the ties" {
  var survivors = 0
  for seed in 0..1000 {
    var rng = random.new(u64(seed))
    network = tied_network(edit rng)
    for who, round in exact_model.solve(network, price_shock(0)).rounds {
      expect (seed, who, is_sure_to_survive(network, price_shock(0), who))
        == (seed, who, round is none)
      if round is none { survivors += 1 }
    }
  }

  expect survivors >= 1000
}
