// Finds the smallest tested shock that brings down the committee's own bank.
import ./amounts { Percent, Percentage }
import ./clearing { Equilibrium, Failure, can_survive, clear, is_sure_to_survive, must_fail }
import ./network { Network }
import ./scenario { Scenario }

pub type Step = Percentage where 0 < it <= 100, "must be more than 0, and at most 100"

pub data BreakingPoint { size: Percent, failure: Failure }

// What the shock that the user asked about does to the bank. A failure is hidden if rounding keeps
// it off the list, although a smaller shock brings the bank down.
pub type Fate = survives | listed(Failure) | hidden

pub data Findings { cleared: Equilibrium, fate: Fate, breaking_point: BreakingPoint? }

// Clears the network after the shock that the user asked about, and searches the tested shocks.
pub fn assess(network: Network, asked: Scenario, step: Step) -> Findings {
  claim result.cleared == clear(network, asked)
  claim result.cleared.state.is_settled(network)

  // The bank fails as reported, at a tested size.
  claim if result.breaking_point is some(point) {
    is_tested(point.size, step, asked.shock)
      and own_failure(network, asked, point.size) == point.failure
      and must_fail(network, Scenario { ..asked, shock: point.size }, network.own_bank)
  }

  // It can survive every smaller tested shock, to within rounding.
  claim every size: Percent {
    if is_tested(size, step, asked.shock)
        and (result.breaking_point is not some(point) or size < point.size) {
      can_survive(network, Scenario { ..asked, shock: size }, network.own_bank)
    }
  }

  // Asking about a smaller tested shock never shows the bank failing.
  claim every size: Percent {
    if is_tested(size, step, asked.shock)
        and (result.breaking_point is not some(point) or size < point.size) {
      if clear(network, Scenario { ..asked, shock: size }) returns other {
        other.failure_of(network.own_bank) is none
      }
    }
  }

  // The bank is said to survive just when the shock is below the fatal one.
  claim (result.fate is :survives)
    == (result.breaking_point is not some(point) or asked.shock < point.size)
  claim match result.fate {
    :listed(failure) => result.cleared.failure_of(network.own_bank) == failure
    else => result.cleared.failure_of(network.own_bank) is none
  }

  // If it's said to fail, it does, even where the figures don't show it.
  claim result.fate is :survives or must_fail(network, asked, network.own_bank)

  cleared = clear(network, asked)
  listed = cleared.failure_of(network.own_bank)

  // The search needn't look above a shock that's known to be fatal.
  tested = sizes_to_test(step, asked.shock)
  sizes = if listed is not none {
    tested[..=tested.find(asked.shock) else panic("the asked size is tested")]
  } else {
    tested[..]
  }

  breaking_point = find(network, asked, sizes)
  fate: Fate = match listed {
    some(failure) => :listed(failure)
    none if breaking_point is some(point) and point.size < asked.shock => :hidden
    none => :survives
  }

  Findings { cleared, fate, breaking_point }
}

// The tested sizes are each multiple of the step from 0, the one that the user asked about,
// and 100.
spec fn is_tested(size: Percent, step: Step, asked: Percent) -> Bool {
  size.units % step.units == 0 or size == asked or size == 100
}

fn sizes_to_test(step: Step, asked: Percent) -> List<Percent> {
  claim is_rising(result)
  claim every size: Percent { result.has(size) == is_tested(size, step, asked) }

  var sizes = List<Percent>()
  for units in 0..=Percentage(100).units {
    size = Percentage.units(units)
    if size % step == 0 or size == asked or size == 100 { sizes.push(size) }
  }

  sizes
}

spec fn is_rising(sizes: [Percent]) -> Bool {
  every later in 0..sizes.size {
    every earlier in 0..later { sizes[earlier] < sizes[later] }
  }
}

// Tries the shock at each of the sizes, which are in rising order. Returns none if the bank
// survives them all.
fn find(network: Network, asked: Scenario, sizes: [Percent]) -> BreakingPoint? {
  proved require is_rising(sizes)

  // The bank fails as reported at this size, and survives every one before it.
  claim if result is some(point) {
    sizes.has(point.size) and own_failure(network, asked, point.size) == point.failure
  }

  claim every size in sizes {
    (result is some(point) and size >= point.size) or own_failure(network, asked, size) is none
  }

  // It can survive the sizes below that one, to within rounding, and can't survive the rest.
  claim every size in sizes {
    if result is some(point) and size >= point.size {
      must_fail(network, Scenario { ..asked, shock: size }, network.own_bank)
    } else {
      can_survive(network, Scenario { ..asked, shock: size }, network.own_bank)
    }
  }

  // Rounding can hide a failure at one shock that it doesn't at a smaller one. So the bisection
  // only skips the sizes up to one that the bank is sure to survive, and the rest are tried in
  // turn.
  harmless = sizes.partition_point(size => is_harmless(network, asked, size))
  for at in harmless..sizes.size {
    invariant every size in sizes[..at] {
      own_failure(network, asked, size) is none
        and can_survive(network, Scenario { ..asked, shock: size }, network.own_bank)
    }

    failure = own_failure(network, asked, sizes[at]) else continue
    return BreakingPoint { size: sizes[at], failure }
  }

  none
}

fn is_harmless(network: Network, asked: Scenario, size: Percent) -> Bool {
  claim every smaller: Percent {
    if result and smaller <= size { own_failure(network, asked, smaller) is none }
  }

  claim every smaller: Percent {
    if result and smaller <= size {
      can_survive(network, Scenario { ..asked, shock: smaller }, network.own_bank)
    }
  }

  is_sure_to_survive(network, Scenario { ..asked, shock: size }, network.own_bank)
}

fn own_failure(network: Network, asked: Scenario, size: Percent) -> Failure? {
  claim result == clear(network, Scenario { ..asked, shock: size }).failure_of(network.own_bank)
  claim every smaller: Percent {
    if result is none and smaller <= size {
      can_survive(network, Scenario { ..asked, shock: smaller }, network.own_bank)
    }
  }

  claim every larger: Percent {
    if result is not none and larger >= size {
      must_fail(network, Scenario { ..asked, shock: larger }, network.own_bank)
    }
  }

  scenario = Scenario { ..asked, shock: size }
  cleared = clear(network, scenario)
  failure = cleared.failure_of(network.own_bank)
  prove every smaller: Percent {
    if failure is none and smaller <= size {
      can_survive(network, Scenario { ..asked, shock: smaller }, network.own_bank)
    }
  } by {
    clearing.survivors_survive_smaller_shocks(
      network, scenario, cleared.state, network.own_bank, smaller,
    )
  }

  prove every larger: Percent {
    if failure is not none and larger >= size {
      must_fail(network, Scenario { ..asked, shock: larger }, network.own_bank)
    }
  } by {
    clearing.failures_fail_at_larger_shocks(
      network, scenario, cleared.state, network.own_bank, larger,
    )
  }

  failure
}
