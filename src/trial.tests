import random
import ./samples { wide_network, wide_shock, with_any_run, with_ordinary_sheets }

test "without rounds, the same institutions fail, unless the watched one does first" {
  for seed in 0..300 {
    var rng = random.new(u64(seed))
    network = with_ordinary_sheets(wide_network(edit rng, 7), edit rng)
    shock = with_any_run(wide_shock(edit rng, network), edit rng)
    cleared = clear(network, shock).state.payouts.map(payout => payout is :in_full)
    found = Trial(network, shock).settle(network, 0).payouts.map(payout => payout is :in_full)
    expect (seed, found[0]) == (seed, cleared[0])
    if found[0] { expect (seed, found) == (seed, cleared) }
  }
}
