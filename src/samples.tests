// Short ways to build networks for tests. The committee's bank is always the first institution.
import random
import ./amounts { Amount, Percent, Rank, Units }
import ./network { Asset, Debt, Institution, Network }
import ./shock { Shock }

pub fn bank(cash: Amount, holdings: Units = 0) -> Institution {
  Institution { name: "Bank", cash, holdings }
}

pub fn owes(debtor: Size, creditor: Size?, amount: Amount, rank: Rank = 1) -> Debt {
  Debt { debtor, creditor, amount, rank }
}

// The asset's price is 10.
pub fn network_of(banks: [Institution], debts: [Debt], fall_if_all_sold: Percent = 0) -> Network {
  Network(Asset { price: 10, fall_if_all_sold }, banks, debts, 0)
}

pub fn price_shock(size: Percent) -> Shock { Shock { size, target: :price } }

// Amounts are whole and small, so that ties are common.
pub fn random_network(edit rng: random.Rng) -> Network {
  count = 2 + rng.below(5)
  var banks = List<Institution>(), debts = List<Debt>()
  for _ in 0..count {
    banks.push(bank(Amount(rng.below(3) * rng.below(12)), rng.below(5)))
  }

  for _ in 0..rng.below(4 * count) {
    debtor = rng.below(count)
    other = rng.below(count)
    creditor: Size? = if other == debtor { none } else { other }
    debts.push(owes(debtor, creditor, Amount(rng.below(30)), 1 + rng.below(3)))
  }

  network_of(banks, debts, Percent(10 * rng.below(11)))
}

pub fn random_shock(edit rng: random.Rng) -> Shock {
  size = Percent(5 * rng.below(21))
  Shock { size, target: if rng.below(2) == 0 { :price } else { :cash([rng.below(2)]) } }
}
