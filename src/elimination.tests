import ./payout { funds_of }

// Two tranches, of which the first pays 100 to the second, and the second pays 100 back.
fn pair(first_owes: Amount, first_base: Funds, second_base: Funds) -> List<Constraint> {
  [
    Constraint { owed: first_owes, base: first_base, loans: [Loan { debtor: 1, amount: 100 }] },
    Constraint { owed: 100, base: second_base, loans: [Loan { debtor: 0, amount: 100 }] },
  ]
}

test "a cycle that leaks pays what comes into it" {
  // The two margins, of 20,001 each, come into the cycle too, and leave by the leak of 400 or 300.
  (quarter, third) = (fine_whole / 4, fine_whole / 3)
  expect highest_recoveries(pair(104, funds_of(1), 0), 100) == [quarter + 101, quarter + 103]
  expect highest_recoveries(pair(103, funds_of(1), 0), 100) == [third + 134, third + 136]
  expect highest_recoveries(pair(101, funds_of(50), 0), 100) == [fine_whole, fine_whole]
}

test "a closed cycle that's short drains until a member pays nothing" {
  expect highest_recoveries(pair(100, funds_of(-25.01), funds_of(25)), 100)
    == [0, fine_whole / 4 + 3]
}

test "a closed cycle that isn't short isn't limited" {
  expect highest_recoveries(pair(100, 0, 0), 100) == [fine_whole, fine_whole]
}

test "it gives up when the budget runs out" {
  expect highest_recoveries(pair(104, funds_of(1), 0), 1) is none
}
