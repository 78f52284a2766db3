test "money that goes round a pair adds up to what comes in, over what leaks out" {
  leak = each(0.5, 1e-3, 1e-6)
  shares: List<List<Share>> = [
    [Share { debtor: 1, part: 1.0 - leak }],
    [Share { debtor: 0, part: 1.0 }],
  ]
  found = totals(shares, [1.0, 0.0], 10) else []
  expect found.map(total => (total * leak).round_to(6)) == [1.0, 1.0]
}

test "there's no estimate if nothing leaks out" {
  shares: List<List<Share>> = [[Share { debtor: 1, part: 1.0 }], [Share { debtor: 0, part: 1.0 }]]
  expect totals(shares, [1.0, 0.0], 100) is none
}

test "a well connected network takes a few dozen passes, however little leaks out" (seed: u64) {
  var rng = random.new(seed)
  count = 200
  leak = 0.1.powi(1 + rng.below(6))
  var shares = List.filled(count, List<Share>())
  for debtor in 0..count {
    for _ in 0..10 {
      creditor = (debtor + 1 + rng.below(count - 1)) % count
      shares[creditor].push(Share { debtor, part: (1.0 - leak) / 10.0 })
    }
  }

  inflows = List.filled_by(count, _ => rng.float())
  expect totals(shares, inflows, 2) is none

  found = totals(shares, inflows, 100) else []
  expect found.size == count
  for at, total in found {
    expect total.is_near(
      inflows[at] + shares[at].sum(share => share.part * found[share.debtor]),
      1e-4,
    )
  }
}
