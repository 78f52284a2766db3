// Finds the smallest tested shock that brings down the committee's own bank.
import ./amounts { Percent, Percentage }
import ./clearing { Failure, can_survive, clear, must_fail }
import ./network { Network }
import ./shock { Shock, Target }

pub type Step = Percentage where 0 < it <= 100, "must be more than 0, and at most 100"

pub data BreakingPoint { size: Percent, failure: Failure }

// Returns 0, each multiple of the step below 100, the size that the user asked about, and 100.
// With the user's size among them, the answer can't be above a shock that the report shows is
// fatal.
pub fn sizes_to_test(step: Step, asked: Percent) -> List<Percent> {
  claim is_rising(result)
  claim every size: Percent {
    result.has(size) == (size.units % step.units == 0 or size == asked or size == 100)
  }

  var sizes = List<Percent>()
  for units in 0..=Percentage(100).units {
    size = Percentage.units(units)
    if size % step == 0 or size == asked or size == 100 { sizes.push(size) }
  }

  sizes
}

spec fn is_rising(sizes: [Percent]) -> Bool {
  every later in 0..sizes.size {
    every earlier in 0..later { sizes[earlier] < sizes[later] }
  }
}

// The sizes are in rising order. A larger shock never leaves anyone better off, so this bisects
// them. Returns none if the bank survives the largest.
pub fn find(network: Network, target: Target, sizes: [Percent]) -> BreakingPoint? {
  proved require is_rising(sizes)

  // The bank fails as reported at this size, and survives the one before it.
  claim if result is some(point) {
    any at in 0..sizes.size {
      sizes[at] == point.size
        and own_failure(network, target, sizes[at]) == point.failure
        and (at == 0 or own_failure(network, target, sizes[at - 1]) is none)
    }
  }

  claim if result is none and sizes.last() is some(largest) {
    own_failure(network, target, largest) is none
  }

  // It can survive every smaller shock in the list, to within rounding, and no larger one.
  claim every size in sizes {
    if result is some(point) and size >= point.size {
      must_fail(network, Shock { size, target }, network.own_bank)
    } else {
      can_survive(network, Shock { size, target }, network.own_bank)
    }
  }

  var low = 0, high = sizes.size, found: BreakingPoint? = none
  while low < high {
    invariant 0 <= low <= high <= sizes.size and (found is none) == (high == sizes.size)
    invariant low == 0 or own_failure(network, target, sizes[low - 1]) is none
    invariant if found is some(point) {
      sizes[high] == point.size and own_failure(network, target, sizes[high]) == point.failure
    }

    invariant every size in sizes[..low] {
      can_survive(network, Shock { size, target }, network.own_bank)
    }

    invariant every size in sizes[high..] {
      must_fail(network, Shock { size, target }, network.own_bank)
    }

    middle = (low + high) / 2
    if own_failure(network, target, sizes[middle]) is some(failure) {
      found = BreakingPoint { size: sizes[middle], failure }
      high = middle
    } else {
      low = middle + 1
    }
  }

  found
}

fn own_failure(network: Network, target: Target, size: Percent) -> Failure? {
  claim every smaller: Percent {
    if result is none and smaller <= size {
      can_survive(network, Shock { size: smaller, target }, network.own_bank)
    }
  }

  claim every larger: Percent {
    if result is not none and larger >= size {
      must_fail(network, Shock { size: larger, target }, network.own_bank)
    }
  }

  shock = Shock { size, target }
  cleared = clear(network, shock)
  failure = cleared.failure_of(network.own_bank)
  prove every smaller: Percent {
    if failure is none and smaller <= size {
      can_survive(network, Shock { size: smaller, target }, network.own_bank)
    }
  } by {
    clearing.survivors_survive_smaller_shocks(
      network, shock, cleared.state, network.own_bank, smaller,
    )
  }

  prove every larger: Percent {
    if failure is not none and larger >= size {
      must_fail(network, Shock { size: larger, target }, network.own_bank)
    }
  } by {
    clearing.failures_fail_at_larger_shocks(network, shock, cleared.state, network.own_bank, larger)
  }

  failure
}
