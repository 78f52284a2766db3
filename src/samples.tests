// Short ways to build networks for tests. The committee's bank is always the first institution.
import ./amounts { Amount, Percent, Rank, Units }
import ./network { Asset, Debt, Institution, Network }
import ./shock { Shock }

pub fn bank(cash: Amount, holdings: Units = 0) -> Institution {
  Institution { name: "Bank", cash, holdings }
}

pub fn owes(debtor: Size, creditor: Size?, amount: Amount, rank: Rank = 1) -> Debt {
  Debt { debtor, creditor, amount, rank }
}

// The asset's price is 10.
pub fn network_of(banks: [Institution], debts: [Debt], fall_if_all_sold: Percent = 0) -> Network {
  Network(Asset { price: 10, fall_if_all_sold }, banks, debts, 0)
}

pub fn price_shock(size: Percent) -> Shock { Shock { size, target: :price } }
