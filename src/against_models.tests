// Compares clearing with the plain model and the exact one, on drawn networks.
import random
import ./amounts { Amount }
import ./clearing { Equilibrium, clear }
import ./exact_model
import ./model { Outcome }
import ./network { Network }
import ./samples {
  Features, depositors_first, network_of, owes, price_shock, random_network, random_shock,
  small_case, wide_case,
}

fn outcome_of(cleared: Equilibrium, network: Network) -> Outcome {
  count = network.institutions.size
  Outcome {
    rounds: List.filled_by(count, who => cleared.failure_of(who)?.round),
    payments: network.debts.map(debt => cleared.state.payouts[debt.debtor].payment(debt).units),
    units_sold: List.filled_by(count, who => cleared.state.units_sold(network, who)),
    price: cleared.state.price.units,
  }
}

test "small networks settle as the plain model does, with the same causes" {
  features = each(Features.all)
  var deep_cascades = 0, at_floor = 0, below_floor = 0
  for seed in 0..2000 {
    (network, scenario) = small_case(seed, features)
    cleared = clear(network, scenario)
    expect (seed, outcome_of(cleared, network)) == (seed, model.solve(network, scenario))
    for failure in cleared.failures {
      expect (seed, failure.cause == :contagion)
        == (seed, model.survives_alone(network, scenario, failure.institution))
    }

    price = cleared.state.price
    if cleared.failures.any(failure => failure.round >= 3) { deep_cascades += 1 }
    if price == scenario.floor and 0 < price < cleared.state.opening_price { at_floor += 1 }
    if price < scenario.floor { below_floor += 1 }
  }

  expect deep_cascades >= 50
  if features.has_floor { expect at_floor >= 100 and below_floor >= 100 }
}

test "small networks with a slow cycle settle as the plain model does" {
  for seed in 0..300 {
    var rng = random.new(u64(seed))
    small = random_network(edit rng)
    count = 2 + rng.below(small.institutions.size - 1)
    ring = List.filled_by(count, at => owes(at, (at + 1) % count, 500, 1 + rng.below(3)))
    network = network_of(small.institutions, small.debts + ring, small.asset.fall_if_all_sold)
    scenario = random_shock(edit rng)
    expect (seed, outcome_of(clear(network, scenario), network))
      == (seed, model.solve(network, scenario))
  }
}

test "the exact model agrees with the plain one" {
  for seed in 0..300 {
    (network, scenario) = small_case(seed, :plain)
    expect (seed, exact_model.solve(network, scenario)) == (seed, model.solve(network, scenario))
  }
}

// Returns the program's outcome and the exact model's.
fn wide_outcomes(seed: Int, features: Features, digits: Int) -> (Outcome, Outcome) {
  (network, scenario) = wide_case(seed, features, digits)
  (outcome_of(clear(network, scenario), network), exact_model.solve(network, scenario))
}

test "networks with amounts from a cent to ten million settle exactly" {
  (features, digits) = (each(Features.all), each(2, 4, 7))
  var deep_cascades = 0
  for seed in 0..400 {
    (found, exact) = wide_outcomes(seed, features, digits)
    expect (seed, found) == (seed, exact)
    if exact.rounds.has(3) { deep_cascades += 1 }
  }

  expect deep_cascades >= 20
}

test "with amounts up to ten trillion, rounding seldom shows, and never makes things worse" {
  digits = each(9, 13)
  var inexact = 0
  for seed in 0..500 {
    (found, exact) = wide_outcomes(seed, :plain, digits)
    if found != exact { inexact += 1 }

    expect found.price >= exact.price
    for at, payment in found.payments { expect payment >= exact.payments[at] }
    for who, round in found.rounds {
      expect found.units_sold[who] <= exact.units_sold[who]
      expect round is not some(late) or (exact.rounds[who] is some(early) and early <= late)
    }
  }

  expect inexact <= if digits == 9 { 2 } else { 10 }
}

test "banks whose depositors rank first settle exactly, however little they're short" {
  short: Amount = each(0.01, 1, 100)
  seed = each(0..4)
  var rng = random.new(u64(seed))
  network = depositors_first(edit rng, 12, short)
  expect outcome_of(clear(network, price_shock(15)), network)
    == exact_model.solve(network, price_shock(15))
}
