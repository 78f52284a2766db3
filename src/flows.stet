// Estimates how money spreads among institutions that each pass on fixed shares of what they get.
//
// Following it round takes a pass for each time that it comes back, which may be millions. This is
// the stabilized biconjugate gradient method (BiCGSTAB), which takes a few dozen passes if the
// institutions are well connected, however little leaks out.
import random

// The part of a debtor's total that one creditor gets.
pub data Share { debtor: Size, part: F64 }

// A rougher estimate can miss a small leak, and then take a cycle for one that has none.
const tolerance = 1e-10

// Returns the totals at which each institution has its inflow and its shares of the others' totals.
// Returns none if that takes too many passes over the shares, or if the method breaks down.
pub fn totals(shares: [List<Share>], inflows: [F64], max_passes: Int) -> List<F64>? {
  // The gaps are what a plain pass would add to the estimate.
  var estimate = List.filled(inflows.size, 0.0), gaps = List.filled(inflows.size, 0.0)
  for at, inflow in inflows { gaps[at] = inflow + received(shares[at], gaps) }
  close_enough = tolerance * tolerance * dot(gaps, gaps)
  var direction = copy gaps

  // Progress is measured by these. Any with a pattern might miss a pattern in the debts.
  var rng = random.new(0)
  weights = inflows.map(_ => rng.float() - 0.5)
  for _ in 0..max_passes by 2 {
    before = dot(weights, gaps)
    effect = lost_in_a_pass(direction, shares)
    stride = before / dot(weights, effect)
    if not stride.is_finite() { return none }

    add(edit estimate, stride, direction)
    add(edit gaps, -stride, effect)
    if dot(gaps, gaps) <= close_enough { return estimate }

    effect_of_gaps = lost_in_a_pass(gaps, shares)
    smoothing = dot(effect_of_gaps, gaps) / dot(effect_of_gaps, effect_of_gaps)
    add(edit estimate, smoothing, gaps)
    add(edit gaps, -smoothing, effect_of_gaps)

    kept = dot(weights, gaps) / before * stride / smoothing
    for at, edit each in direction { each = gaps[at] + kept * (each - smoothing * effect[at]) }
  }

  none
}

// Returns what each total falls by if it's replaced in turn by its shares, with no inflow.
fn lost_in_a_pass(before: [F64], shares: [List<Share>]) -> List<F64> {
  var after = copy before
  for at, each in shares { after[at] = received(each, after) }
  List.filled_by(before.size, at => before[at] - after[at])
}

fn received(shares: [Share], estimate: [F64]) -> F64 {
  shares.sum(share => share.part * estimate[share.debtor])
}

fn dot(one: [F64], other: [F64]) -> F64 {
  var sum = 0.0
  for at, each in one { sum += each * other[at] }
  sum
}

fn add(edit sums: [F64], factor: F64, terms: [F64]) {
  for at, edit sum in sums { sum += factor * terms[at] }
}
