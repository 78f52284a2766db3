// The rules in README.md, in exact fractions of a cent. Where the plain model iterates, this solves
// equations, so it can take amounts of any size. It calls none of the program's code.
import ./amounts { Amount }
import ./fraction { Fraction }
import ./model { Outcome }
import ./network { Debt, Network }
import ./scenario { Scenario }

// A failed institution pays the ranks before its cutoff in full, its recovery on that rank, and
// nothing after.
type World {
  network: Network,
  scenario: Scenario,
  cutoffs: List<Int?>,
  recoveries: List<Fraction>,
  price: Int,
}

fn World.owed(self, who: Int, counts: fn(Debt) -> Bool) -> Fraction {
  debts = @network.debts.filter(debt => debt.debtor == who and counts(debt))
  Fraction.of(debts.sum(debt => debt.amount.units))
}

fn World.recovery(self, debt: Debt) -> Fraction {
  cutoff = @cutoffs[debt.debtor] else return Fraction.of(1)
  if debt.rank < cutoff { return Fraction.of(1) }
  if debt.rank == cutoff { @recoveries[debt.debtor] } else { Fraction.of(0) }
}

fn World.payment(self, debt: Debt) -> Fraction {
  Fraction.of(debt.amount.units).times(@recovery(debt))
}

fn World.due(self, debt: Debt) -> Int {
  percent = if debt.creditor is none {
    max(debt.percent_due, @scenario.run)
  } else {
    debt.percent_due
  }

  Int(i128(debt.amount.units) * percent.units / 10_000)
}

fn World.due_from(self, who: Int) -> Int {
  @network.debts.filter(debt => debt.debtor == who).sum(debt => @due(debt))
}

fn World.cents_paid(self, counts: fn(Debt) -> Bool) -> Int {
  var total = Fraction.of(0)
  for debt in @network.debts {
    if counts(debt) { total = total.plus(@payment(debt)) }
  }

  total.rounded(:floor)
}

fn World.after_hit(self, who: Int, amount: Amount) -> Fraction {
  is_hit = @scenario.target is :cash_and_loans(hit) and hit.has(who)
  kept = if is_hit { 10_000 - @scenario.shock.units } else { 10_000 }
  Fraction.of(i128(amount.units) * kept).over(Fraction.of(10_000))
}

// Returns the institution's cash and receipts.
fn World.income(self, who: Int) -> Fraction {
  var income = @after_hit(who, @network.institutions[who].cash)
  for debt in @network.debts {
    if debt.creditor == who { income = income.plus(@payment(debt)) }
  }

  income
}

fn World.worth(self, units: Int) -> Fraction {
  Fraction.of(i128(units) * @price).over(Fraction.of(10_000))
}

// Returns what's left of all that the institution has, once the debts that count are paid.
fn World.left(self, who: Int, counts: fn(Debt) -> Bool) -> Fraction {
  institution = @network.institutions[who]
  @income(who)
    .plus(@after_hit(who, institution.loan_book))
    .plus(@worth(institution.holdings))
    .minus(@owed(who, counts))
}

fn World.left_for_cutoff(self, who: Int) -> Fraction {
  cutoff = @cutoffs[who] else return Fraction.of(0)
  @left(who, debt => debt.rank < cutoff)
}

fn World.lower_cutoff(edit self, who: Int) {
  cutoff = @cutoffs[who] else Int.max_value()
  debts = @network.debts.filter(debt => debt.debtor == who and debt.amount > 0)
  @cutoffs[who] = debts.map(debt => debt.rank).filter(rank => rank < cutoff).max()
}

// Sets the recoveries at which each payer pays out just what it has, and everyone else's to 0.
fn World.solve_for(edit self, payers: [Int]) {
  @recoveries = List.filled(@cutoffs.size, Fraction.of(0))
  var rows = payers.map(who => {
    var row = payers.map(other => if other == who {
      @owed(who, debt => debt.rank == @cutoffs[who])
    } else {
      Fraction.of(0)
        .minus(@owed(other, debt => debt.rank == @cutoffs[other] and debt.creditor == who))
    })

    row.push(@left_for_cutoff(who))
    row
  })

  for at in 0..rows.size {
    pivot = rows[at].map(item => item.over(rows[at][at]))
    for edit row in rows {
      row = List.filled_by(row.size, column => row[column].minus(pivot[column].times(row[at])))
    }

    rows[at] = pivot
  }

  for at, who in payers { @recoveries[who] = rows[at][payers.size] }
}

// Takes in each institution that has something left for its cutoff rank. If one can't even pay the
// ranks before that, its cutoff moves, and this starts again.
fn World.settle_payments(edit self) {
  everyone = List.filled_by(@cutoffs.size, who => who)
  var payers = List<Int>()
  loop {
    @solve_for(payers)
    more = everyone.filter(who => not payers.has(who) and @left_for_cutoff(who).sign() > 0)
    payers += more
    if not more.is_empty() { continue }

    short = everyone.filter(who => @left_for_cutoff(who).sign() < 0)
    if short.is_empty() { return }
    for who in short { @lower_cutoff(who) }
    payers.clear()
  }
}

// Returns what the institution has due now, less its cash and what it gets now.
fn World.lacks(self, who: Int) -> Fraction {
  var lacks = Fraction.of(@due_from(who)).minus(@after_hit(who, @network.institutions[who].cash))
  for debt in @network.debts {
    if debt.creditor == who {
      lacks = lacks.minus(Fraction.of(@due(debt)).times(@recovery(debt)))
    }
  }

  lacks
}

fn World.units_sold(self, who: Int) -> Int {
  holdings = @network.institutions[who].holdings
  if @cutoffs[who] is not none { return holdings }

  needed = @lacks(who)
  if needed.sign() <= 0 { return 0 }
  if @worth(holdings).minus(needed).sign() < 0 { return holdings }
  needed.over(@worth(1)).rounded(:ceiling)
}

fn World.market_price(self, opening: Int) -> Int {
  held = @network.institutions.sum(institution => institution.holdings)
  if held == 0 { return opening }

  sold = List.filled_by(@cutoffs.size, who => @units_sold(who)).sum()
  fall = Fraction.of(i128(@network.asset.fall_if_all_sold.units) * sold)
    .over(Fraction.of(i128(held) * 10_000))
  on_line = Fraction.of(opening).times(Fraction.of(1).minus(fall)).rounded(:ceiling)
  @scenario.floor.units.clamp(on_line, opening)
}

// These are in cents.
pub data Funding { capital_before: Int, capital_after: Int, due: Int, lacking: Int }

fn World.funding(self, who: Int) -> Funding {
  calm = World {
    ..self,
    scenario: Scenario { shock: 0, target: :price },
    cutoffs: List.filled(@cutoffs.size, none),
    price: @network.asset.price.units,
  }

  lacking = @lacks(who).minus(@worth(@network.institutions[who].holdings))
  Funding {
    capital_before: calm.left(who, _ => true).rounded(:floor),
    capital_after: @left(who, _ => true).rounded(:floor),
    due: @due_from(who),
    lacking: max(lacking.rounded(:ceiling), 0),
  }
}

pub data Solution {
  outcome: Outcome,
  round_prices: List<Int>,  // The price as each round begins.
  recoveries: List<Int>,    // In hundredths of a percent, for each debt.
  paid: List<Int>,          // In whole cents, by each institution.
  received: List<Int>,
  funding: List<Funding>,
}

pub fn solve(network: Network, scenario: Scenario) -> Outcome {
  solve_in_detail(network, scenario).outcome
}

pub fn solve_in_detail(network: Network, scenario: Scenario) -> Solution {
  count = network.institutions.size
  kept = if scenario.target is :price { 10_000 - scenario.shock.units } else { 10_000 }
  opening =
    Fraction.of(i128(network.asset.price.units) * kept).over(Fraction.of(10_000)).rounded(:ceiling)
  var world = World {
    network,
    scenario,
    cutoffs: List.filled(count, none),
    recoveries: [],
    price: opening,
  }

  var rounds = List<Int?>.filled(count, none), round_prices = List<Int>()
  for round in 1..=count + 1 {
    round_prices.push(world.price)
    for who, edit failed_in in rounds {
      if failed_in is none and world.left(who, _ => true).sign() < 0 { failed_in = round }
    }

    if round > 1 and not rounds.has(round) { break }
    for who, failed_in in rounds {
      if failed_in == round { world.lower_cutoff(who) }
    }

    loop {
      world.settle_payments()
      price = world.market_price(opening)
      if price == world.price { break }
      world.price = price
    }
  }

  outcome = Outcome {
    rounds,
    payments: network.debts.map(debt => world.payment(debt).rounded(:floor)),
    units_sold: List.filled_by(count, who => world.units_sold(who)),
    price: world.price,
  }

  recoveries =
    network.debts.map(debt => world.payment(Debt { ..debt, amount: 100 }).rounded(:floor))
  paid = List.filled_by(count, who => world.cents_paid(debt => debt.debtor == who))
  received = List.filled_by(count, who => world.cents_paid(debt => debt.creditor == who))
  funding = List.filled_by(count, who => world.funding(who))
  Solution { outcome, round_prices, recoveries, paid, received, funding }
}
