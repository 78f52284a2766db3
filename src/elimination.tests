import random

// Two tranches, of which the first pays 100 to the second, and the second pays 100 back.
fn pair(first_owes: Amount, first_base: Funds, second_base: Funds) -> List<Constraint> {
  [
    Constraint { owed: first_owes, base: first_base, terms: [Term { debtor: 1, amount: 100 }] },
    Constraint { owed: 100, base: second_base, terms: [Term { debtor: 0, amount: 100 }] },
  ]
}

test "a cycle that leaks pays what comes into it" {
  // The two margins, of 20,001 each, come into the cycle too, and leave by the leak of 400 or 300.
  (quarter, third) = (fine_whole / 4, fine_whole / 3)
  expect highest_recoveries(pair(104, funds_of(1), 0), 100) == [quarter + 101, quarter + 103]
  expect highest_recoveries(pair(103, funds_of(1), 0), 100) == [third + 134, third + 136]
  expect highest_recoveries(pair(101, funds_of(50), 0), 100) == [fine_whole, fine_whole]
}

test "a closed cycle that's short drains until a member pays nothing" {
  expect highest_recoveries(pair(100, funds_of(-25.01), funds_of(25)), 100)
    == [0, fine_whole / 4 + 3]
}

test "a closed cycle that isn't short isn't limited" {
  expect highest_recoveries(pair(100, 0, 0), 100) == [fine_whole, fine_whole]
}

test "a bound isn't negative, even for one in a closed cycle that's short when it's paid in full" {
  bases = [funds_of(500), 0, funds_of(-200)]
  ring = List.filled_by(3, at => {
    Constraint { owed: 100, base: bases[at], terms: [Term { debtor: (at + 2) % 3, amount: 100 }] }
  })

  expect highest_recoveries(ring, 100) == [fine_whole, fine_whole, 0]
}

test "it gives up when the budget runs out" {
  expect highest_recoveries(pair(104, funds_of(1), 0), 1) is none
}

type Shape = line | tree | dealers

// Returns pairs that lend to each other, with the institutions in a random order.
fn links(shape: Shape, count: Size, edit rng: random.Rng) -> List<(Size, Size)> {
  var order = List<Size>.filled_by(count, at => at), pairs = List<(Size, Size)>()
  rng.shuffle(edit order)
  for at in 1..count {
    partners: List<Int> = match shape {
      :line => [at - 1]
      :tree => [rng.below(at)]
      :dealers => List.filled_by(2, _ => rng.below(min(at, 10)))
    }

    for partner in partners { pairs.push((order[at], order[partner])) }
  }

  pairs
}

test "a sparse network takes work in step with its size, however it's listed" (seed: u64) {
  var rng = random.new(seed)
  count = 200

  // The bases are worked back from the answer, and many are negative.
  percents = List.filled_by(count, _ => 1 + rng.below(99))
  var constraints =
    percents.map(percent => Constraint { owed: 100, base: funds_of(Amount(percent)), terms: [] })
  for (one, other) in links(Shape.all[rng.below(3)], count, edit rng) {
    for (debtor, creditor) in [(one, other), (other, one)] {
      amount = Amount(1 + rng.below(1000))
      paid = funds_of(amount) / 100 * percents[debtor]
      constraints[debtor].owed += amount
      constraints[debtor].base += paid
      constraints[creditor].base -= paid
      constraints[creditor].terms.push(Term { debtor, amount })
    }
  }

  found = highest_recoveries(constraints, 50 * count)
  expect found is not none
  for at, recovery in found else [] {
    expect 0 < recovery - fine_whole / 100 * percents[at] < 10_000
  }
}
