// A slow and plain version of the rules in README.md, for small amounts. It keeps a payment for
// each debt, works everything out afresh at each step, and calls none of the program's code.
import ./amounts { Amount }
import ./network { Debt, Network }
import ./scenario { Scenario }

const cent: i128 = 1_000_000_000_000_000_000_000_000

pub data Outcome {
  rounds: List<Int?>,   // The round in which each institution fails.
  payments: List<Int>,  // In cents, for each debt.
  units_sold: List<Int>,
  price: Int,  // In millionths.
}

type World {
  network: Network,
  scenario: Scenario,
  rounds: List<Int?>,
  payments: List<i128>,
  price: Int,
}

fn divide_up(a: i128, b: i128) -> i128 { (a + b - 1) / b }

fn World.owed(self, who: Int, counts: fn(Debt) -> Bool) -> i128 {
  @network.debts.sum(debt => if debt.debtor == who and counts(debt) {
    debt.amount.units
  } else {
    0
  })
}

fn World.after_hit(self, who: Int, amount: Amount) -> i128 {
  kept = if @scenario.target is :cash_and_loans(hit) and hit.has(who) {
    10_000 - @scenario.shock.units
  } else {
    10_000
  }

  cent * amount.units * kept / 10_000
}

fn World.due(self, debt: Debt) -> Int {
  percent = if debt.creditor is none {
    max(debt.percent_due, @scenario.run)
  } else {
    debt.percent_due
  }

  debt.amount.units * percent.units / 10_000
}

// Returns what the institution has due now, less its cash and what it gets now.
fn World.lacks(self, who: Int) -> i128 {
  var lacks = -@after_hit(who, @network.institutions[who].cash)
  for index, debt in @network.debts {
    if debt.debtor == who { lacks += cent * @due(debt) }
    if debt.creditor == who and debt.amount > 0 {
      lacks -= divide_up(@payments[index], debt.amount.units) * @due(debt)
    }
  }

  lacks
}

// Returns the institution's cash and receipts.
fn World.income(self, who: Int) -> i128 {
  var income = @after_hit(who, @network.institutions[who].cash)
  for index, debt in @network.debts {
    if debt.creditor == who { income += @payments[index] }
  }

  income
}

fn World.worth(self, units: Int) -> i128 { cent / 10_000 * @price * units }

fn World.assets(self, who: Int) -> i128 {
  institution = @network.institutions[who]
  @income(who) + @after_hit(who, institution.loan_book) + @worth(institution.holdings)
}

fn World.units_sold(self, who: Int) -> Int {
  if @rounds[who] is not none { return @network.institutions[who].holdings }

  needed = @lacks(who)
  var units = 0
  while units < @network.institutions[who].holdings and @worth(units) < needed { units += 1 }
  units
}

fn World.payment(self, debt: Debt) -> i128 {
  if debt.amount == 0 { return 0 }
  senior = @owed(debt.debtor, other => other.rank < debt.rank)
  equal = @owed(debt.debtor, other => other.rank == debt.rank)
  available = (@assets(debt.debtor) - senior * cent).clamp(0, equal * cent)
  divide_up(available * debt.amount.units, equal)
}

fn World.market_price(self, opening: Int) -> Int {
  var sold = 0
  for who in 0..@network.institutions.size { sold += @units_sold(who) }
  @price_after(opening, sold)
}

fn World.price_after(self, opening: Int, sold: Int) -> Int {
  held = @network.institutions.sum(institution => institution.holdings)
  if held == 0 { return opening }
  fall = @network.asset.fall_if_all_sold.units
  on_line = (opening * (held * 10_000 - fall * sold)).ceil_div(held * 10_000)

  // It's the higher of the line and the floor, but sales never raise the price.
  min(max(on_line, @scenario.floor.units), opening)
}

fn World.after(scenario: Scenario, network: Network) -> World {
  kept = if scenario.target is :price { 10_000 - scenario.shock.units } else { 10_000 }
  opening = (network.asset.price.units * kept).ceil_div(10_000)
  in_full = network.debts.map(debt => cent * debt.amount.units)
  rounds = List<Int?>.filled(network.institutions.size, none)
  World { network, scenario, rounds, payments: in_full, price: opening }
}

// Sells a unit at a time until what's due is covered, with the institution's debtors paying and
// nobody else selling, and judges it at that price.
pub fn survives_alone(network: Network, scenario: Scenario, who: Int) -> Bool {
  var world = World.after(scenario, network)
  opening = world.price
  lacks = world.lacks(who)
  for units in 0..=network.institutions[who].holdings {
    world.price = world.price_after(opening, units)
    if world.worth(units) >= lacks { break }
  }

  world.assets(who) >= world.owed(who, _ => true) * cent
}

pub fn solve(network: Network, scenario: Scenario) -> Outcome {
  var world = World.after(scenario, network)
  opening = world.price

  // Every round but the first has a failure, so this is enough of them.
  count = network.institutions.size
  for round in 1..=count + 1 {
    for who in 0..count {
      is_short = world.assets(who) < world.owed(who, _ => true) * cent
      if world.rounds[who] is none and is_short { world.rounds[who] = round }
    }

    loop {
      payments = network.debts.map(debt => {
        if world.rounds[debt.debtor] is none {
          cent * debt.amount.units
        } else {
          world.payment(debt)
        }
      })

      price = world.market_price(opening)
      if payments == world.payments and price == world.price { break }
      world.payments = payments
      world.price = price
    }
  }

  Outcome {
    rounds: world.rounds,
    payments: world.payments.map(payment => Int(payment / cent)),
    units_sold: List.filled_by(count, who => world.units_sold(who)),
    price: world.price,
  }
}
