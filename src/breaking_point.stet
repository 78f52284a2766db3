// Finds the smallest tested shock that brings down the committee's own bank.
import ./amounts { Percent, Percentage }
import ./clearing { Failure, clear }
import ./network { Network }
import ./shock { Shock, Target }

pub type Step = Percentage where 0 < it <= 100, "must be more than 0, and at most 100"

pub data BreakingPoint { size: Percent, failure: Failure }

// Returns 0, each multiple of the step below 100, the size that the user asked about, and 100.
// With the user's size among them, the answer can't be above a shock that the report shows is
// fatal.
pub fn sizes_to_test(step: Step, asked: Percent) -> List<Percent> {
  claim is_rising(result)
  claim every size: Percent {
    result.has(size) == (size.units % step.units == 0 or size == asked or size == 100)
  }

  var sizes = List<Percent>()
  for units in 0..=Percentage(100).units {
    size = Percentage.units(units)
    if size % step == 0 or size == asked or size == 100 { sizes.push(size) }
  }

  sizes
}

spec fn is_rising(sizes: [Percent]) -> Bool {
  every later in 0..sizes.size {
    every earlier in 0..later { sizes[earlier] < sizes[later] }
  }
}

// The sizes are in rising order. A larger shock never leaves anyone better off, so this bisects
// them. Returns none if the bank survives the largest.
pub fn find(network: Network, target: Target, sizes: [Percent]) -> BreakingPoint? {
  proved require is_rising(sizes)

  // The bank fails as reported at this size, and survives the one before it.
  claim if result is some(point) {
    any at in 0..sizes.size {
      sizes[at] == point.size
        and own_failure(network, target, sizes[at]) == point.failure
        and (at == 0 or own_failure(network, target, sizes[at - 1]) is none)
    }
  }

  claim if result is none and sizes.last() is some(largest) {
    own_failure(network, target, largest) is none
  }

  var low = 0, high = sizes.size, found: BreakingPoint? = none
  while low < high {
    invariant 0 <= low <= high <= sizes.size and (found is none) == (high == sizes.size)
    invariant low == 0 or own_failure(network, target, sizes[low - 1]) is none
    invariant if found is some(point) {
      sizes[high] == point.size and own_failure(network, target, sizes[high]) == point.failure
    }

    middle = (low + high) / 2
    if own_failure(network, target, sizes[middle]) is some(failure) {
      found = BreakingPoint { size: sizes[middle], failure }
      high = middle
    } else {
      low = middle + 1
    }
  }

  found
}

fn own_failure(network: Network, target: Target, size: Percent) -> Failure? {
  clear(network, Shock { size, target }).failure_of(network.own_bank)
}
