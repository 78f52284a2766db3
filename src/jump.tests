// Tests the check on a jump, and that the shortcut's two methods pass it.
import random
import ./newton
import ./samples {
  bank, depositors_first, nested_cycles, network_of, owes, price_shock, wide_network, wide_shock,
}

// Two institutions owe each other 100. The first has 1 and owes 4 outside, so each can pay a
// quarter.
fn leaky_pair() -> Network {
  network_of([bank(1), bank(0)], [owes(0, 1, 100), owes(0, none, 4), owes(1, 0, 100)])
}

fn limit(fraction: PartialRecovery, rounding: PartialRecovery = 0) -> FinePayout {
  FinePayout { rounded: :partial(rank: 1, fraction), rounding }
}

test "a jump is taken only if it's sure to stay above the equilibrium" {
  quarter = whole / 4
  half = limit(whole / 2)
  (limits, is_taken): (List<FinePayout>, Bool) = each(
    ([limit(quarter + 100), limit(quarter + 101)], true),
    ([limit(quarter + 1, 1), limit(quarter + 1)], true),
    ([limit(quarter + 1), limit(quarter + 1, 1)], false),
    ([limit(quarter - 1), limit(quarter + 1)], false),
    ([limit(quarter + 1), half], false),
    ([limit(0), limit(1)], false),
    ([limit(whole - 2), limit(whole - 1)], false),
  )

  var state = State.after(price_shock(0), leaky_pair())
  state.payouts = [half.rounded, half.rounded]
  expect state.jump_to(leaky_pair(), limits) == is_taken
  expect state.payouts
    == if is_taken { limits.map(each => each.rounded) } else { [half.rounded, half.rounded] }
}

// A refusal could leave a cycle to drain a cent at a time.
test "the shortcut's own limits pass the check" {
  var jumps = 0
  for seed in 0..1000 {
    var rng = random.new(u64(seed))
    network = if seed % 2 == 0 { wide_network(edit rng, 13) } else { nested_cycles(edit rng) }
    var state = State.after(wide_shock(edit rng, network), network), failures = List<Failure>()
    for round in 1..=4 { state.add_failures(network, round, edit failures) }

    var shortcut = Shortcut(), limits: List<FinePayout>? = none
    while limits is none {
      for failure in failures { shortcut.note_move(failure.institution) }
      limits = shortcut.after_pass(network, state.payouts, who => state.funds(network, who))
    }

    before = copy state.payouts
    expect (seed, state.jump_to(network, limits else [])) == (seed, true)
    if state.payouts != before { jumps += 1 }
  }

  expect jumps >= 500
}

// Without them it's left to elimination, which would take minutes on a large network.
test "Newton's limits pass the check, and leave nothing for the next pass to lower" {
  short: Amount = each(0.01, 1, 100)
  for seed in 0..50 {
    var rng = random.new(u64(seed))
    network = depositors_first(edit rng, 10 + rng.below(50), short)
    everyone = network.everyone()
    var state = clear(network, price_shock(15)).state
    failed = everyone.filter(who => state.payouts[who] is not :in_full)
    limits = newton.find_limits(network, state.payouts, failed, who => state.funds(network, who))
    expect (seed, limits is not none) == (seed, true)

    for who in failed { state.payouts[who] = :partial(rank: 4, fraction: 0) }
    expect (seed, state.jump_to(network, limits else [])) == (seed, true)
    lowered = everyone.filter(who => state.can_afford(network, who).is_below(state.payouts[who]))
    expect (seed, lowered) == (seed, [])
  }
}
