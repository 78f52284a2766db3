import ./samples { wide_case }

test "without rounds, the same institutions fail, unless the watched one does first" {
  for seed in 0..300 {
    (network, scenario) = wide_case(seed, :ordinary, 7)
    cleared = clear(network, scenario).state.payouts.map(payout => payout is :in_full)
    found = Trial(network, scenario).settle(network, 0).payouts.map(payout => payout is :in_full)
    expect (seed, found[0]) == (seed, cleared[0])
    if found[0] { expect (seed, found) == (seed, cleared) }
  }
}
