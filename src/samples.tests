// Short ways to build networks for tests. The committee's bank is always the first institution.
import random
import ./amounts { Amount, Money, Percent, Percentage, Rank, UnitPrice, Units }
import ./network { Asset, Debt, Institution, Network }
import ./scenario { Scenario }

pub fn bank(cash: Amount, holdings: Units = 0, loan_book: Amount = 0) -> Institution {
  Institution { name: "Bank", cash, holdings, loan_book }
}

pub fn owes(
  debtor: Size,
  creditor: Size?,
  amount: Amount,
  rank: Rank = 1,
  percent_due: Percent = 100,
) -> Debt {
  Debt { debtor, creditor, amount, rank, percent_due }
}

// The asset's price is 10.
pub fn network_of(banks: [Institution], debts: [Debt], fall_if_all_sold: Percent = 0) -> Network {
  Network(Asset { price: 10, fall_if_all_sold }, banks, debts, 0)
}

pub fn price_shock(size: Percent) -> Scenario { Scenario { shock: size, target: :price } }

// Amounts are whole and small, so that ties are common.
pub fn random_network(edit rng: random.Rng) -> Network {
  count = 2 + rng.below(5)
  var banks = List<Institution>(), debts = List<Debt>()
  for _ in 0..count {
    banks.push(bank(Amount(rng.below(3) * rng.below(12)), rng.below(5)))
  }

  for _ in 0..rng.below(4 * count) {
    debtor = rng.below(count)
    other = rng.below(count)
    creditor: Size? = if other == debtor { none } else { other }
    debts.push(owes(debtor, creditor, Amount(rng.below(30)), 1 + rng.below(3)))
  }

  network_of(banks, debts, Percent(10 * rng.below(11)))
}

pub fn random_shock(edit rng: random.Rng) -> Scenario {
  size = Percent(5 * rng.below(21))
  Scenario {
    shock: size,
    target: if rng.below(2) == 0 { :price } else { :cash_and_loans([rng.below(2)]) },
  }
}

// Returns a number of up to this many digits. Each length is as likely as any other.
fn any_size(edit rng: random.Rng, digits: Int) -> Int { rng.below(10.pow(1 + rng.below(digits))) }

// Amounts have cents, and are of every size from a cent to `digits` digits before the point. Half
// of these networks have a ring of the largest debts, and many institutions have no capital at all.
pub fn wide_network(edit rng: random.Rng, digits: Int) -> Network {
  count = 2 + rng.below(9)
  var debts = List<Debt>()
  for _ in 0..rng.below(3 * count) {
    debtor = rng.below(count)
    other = rng.below(count)
    creditor: Size? = if other == debtor { none } else { other }
    debts.push(
      owes(debtor, creditor, Money.units(any_size(edit rng, digits + 2)), 1 + rng.below(3))
    )
  }

  if rng.below(2) == 0 {
    members = 2 + rng.below(count - 1)
    amount = Money.units(rng.below(10.pow(digits + 2)))
    for at in 0..members {
      debts.push(owes(at, (at + 1) % members, amount, 1 + rng.below(3)))
    }
  }

  banks = List.filled_by(count, who => {
    cents = match rng.below(3) {
      0 => 0
      1 => max(net_debt(who, debts), 0)
      else => any_size(edit rng, digits + 2)
    }

    bank(Money.units(cents), rng.below(2) * any_size(edit rng, (digits + 1) / 2))
  })

  price = UnitPrice.units(any_size(edit rng, digits / 2 + 6))
  Network(Asset { price, fall_if_all_sold: any_percent(edit rng) }, banks, debts, 0)
}

// Makes any share of each debt due. Most institutions get deposits, few of them due, and a loan
// book that just covers their debts if their holdings keep some tenths of their worth. So runs and
// fire sales matter.
pub fn with_ordinary_sheets(network: Network, edit rng: random.Rng) -> Network {
  var banks = copy network.institutions
  var debts = network.debts.map(debt => Debt { ..debt, percent_due: any_share(edit rng) })
  for who, edit each in banks {
    if rng.below(4) == 0 { continue }
    worth = each.holdings * network.asset.price.units / 10_000
    deposits = each.cash + Money.units(worth)
    debts.push(owes(who, none, deposits, percent_due: Percent(rng.below(20))))

    uncovered = net_debt(who, debts) - each.cash.units - worth * rng.below(11) / 10
    each.loan_book = Money.units(max(uncovered, 0))
  }

  Network(network.asset, banks, debts, network.own_bank)
}

// Returns what the institution owes less what it's owed, in cents.
fn net_debt(who: Int, debts: [Debt]) -> Int {
  debts.filter(debt => debt.debtor == who).sum(debt => debt.amount.units)
    - debts.filter(debt => debt.creditor == who).sum(debt => debt.amount.units)
}

// Cycles of billions and trillions leak into each other by a cent, which is hard on the
// elimination.
pub fn nested_cycles(edit rng: random.Rng) -> Network {
  count = 3 + rng.below(8)
  var debts = List<Debt>()
  for debtor in 0..count {
    for _ in 0..1 + rng.below(2) {
      creditor = (debtor + 1 + rng.below(count - 1)) % count
      debts.push(owes(debtor, creditor, Amount(10.pow(9 + rng.below(5)) + rng.below(1000))))
    }

    other = rng.below(count)
    debts.push(owes(debtor, if other == debtor { none } else { other }, 0.01))
  }

  network_of(List.filled_by(count, _ => bank(if rng.below(6) == 0 { 0.01 } else { 0 })), debts)
}

// Banks whose depositors rank first, and that borrow from each other as much as they lend. A shock
// of 15% to the price leaves them `short` in all, and that loss goes round until depositors bear
// it.
pub fn depositors_first(edit rng: random.Rng, pairs: Size, short: Amount) -> Network {
  (count, ranks) = (2 * pairs, 1 + rng.below(2))
  var debts: List<Debt> = [owes(1, none, short)]
  for who in 0..count {
    for _ in 0..5 {
      (other, amount) = ((who + 1 + rng.below(count - 1)) % count, Amount(1 + rng.below(2000)))
      debts.push(owes(who, other, amount, 2 + rng.below(ranks)))
      debts.push(owes(other, who, amount, 2 + rng.below(ranks)))
    }
  }

  for who in 0..pairs {
    capital = Amount(rng.below(500))
    debts += [owes(who, none, 8500 - capital), owes(pairs + who, none, 8500 + capital)]
  }

  network_of(List.filled(count, bank(0, 1000)), debts)
}

// This is worked back from an equilibrium in which every payment is whole cents, and nobody has
// anything to spare. Recoveries such as a third or five sevenths are common, and so are cycles.
pub fn tied_network(edit rng: random.Rng) -> Network {
  count = 2 + rng.below(9)
  var debts = List<Debt>(), cents_needed = List.filled(count, 0)
  for debtor in 0..count {
    (cutoff, parts) = (1 + rng.below(4), 1 + rng.below(12))
    parts_paid = rng.below(parts + 1)

    // The first debt is owed outside, so that no cycle can pay more than this.
    for at in 0..1 + rng.below(5) {
      (other, rank) = if at == 0 { (debtor, cutoff) } else { (rng.below(count), 1 + rng.below(3)) }
      part = 1 + any_size(edit rng, 6)
      paid = part
        * if rank < cutoff or cutoff == 4 { parts } else if rank == cutoff { parts_paid } else { 0 }
      debts.push(
        owes(
          debtor,
          if other == debtor { none } else { other },
          Money.units(part * parts),
          rank + 1,
        )
      )
      cents_needed[debtor] += paid
      if other != debtor { cents_needed[other] -= paid }
    }
  }

  for who, needed in cents_needed {
    if needed < 0 { debts.push(owes(who, none, Money.units(-needed))) }
  }

  network_of(cents_needed.map(needed => bank(Money.units(max(needed, 0)))), debts)
}

fn any_percent(edit rng: random.Rng) -> Percent {
  Percentage.units((rng.below(11_000) - 500).clamp(0, 10_000))
}

// Half are whole quarters, so that ties are common.
fn any_share(edit rng: random.Rng) -> Percent {
  if rng.below(2) == 0 { Percent(25 * rng.below(5)) } else { any_percent(edit rng) }
}

// It may hit any number of the institutions.
pub fn wide_shock(edit rng: random.Rng, network: Network) -> Scenario {
  everyone = List<Size>.filled_by(network.institutions.size, who => who)
  hit = everyone.filter(_ => rng.below(2) == 0)
  Scenario {
    shock: any_percent(edit rng),
    target: if rng.below(2) == 0 { :price } else { :cash_and_loans(hit) },
  }
}

// Half of the shocks are made mild, so that there's someone left for the run to bring down.
fn with_any_run(scenario: Scenario, edit rng: random.Rng) -> Scenario {
  size = if rng.below(2) == 0 { scenario.shock } else { Percentage.units(scenario.shock.units / 5) }
  Scenario { ..scenario, shock: size, run: any_share(edit rng) }
}

// Half of the floors are a share of the shocked price, and the rest may be above it.
fn with_any_floor(scenario: Scenario, network: Network, edit rng: random.Rng) -> Scenario {
  most = if rng.below(2) == 0 { scenario.opening_price(network) } else { network.asset.price }
  Scenario { ..scenario, floor: UnitPrice.units(most.units * any_share(edit rng).units / 10_000) }
}

// What a drawn case may have. Ordinary banks have loan books and debts due later, and face a run.
pub table Features    | is_ordinary: Bool | has_floor: Bool {
  plain               | false             | false
  ordinary            | true              | false
  ordinary_with_floor | true              | true
}

pub fn Features.add_to_network(self, network: Network, edit rng: random.Rng) -> Network {
  if @is_ordinary { with_ordinary_sheets(network, edit rng) } else { network }
}

pub fn Features.add_to_scenario(
  self,
  scenario: Scenario,
  network: Network,
  edit rng: random.Rng,
) -> Scenario {
  with_run = if @is_ordinary { with_any_run(scenario, edit rng) } else { scenario }
  if @has_floor { with_any_floor(with_run, network, edit rng) } else { with_run }
}

pub fn small_case(seed: Int, features: Features) -> (Network, Scenario) {
  var rng = random.new(u64(seed))
  network = features.add_to_network(random_network(edit rng), edit rng)
  (network, features.add_to_scenario(random_shock(edit rng), network, edit rng))
}

pub fn wide_case(seed: Int, features: Features, digits: Int) -> (Network, Scenario) {
  var rng = random.new(u64(seed))
  network = features.add_to_network(wide_network(edit rng, digits), edit rng)
  (network, features.add_to_scenario(wide_shock(edit rng, network), network, edit rng))
}
