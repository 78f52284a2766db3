// The scenario that a network is put through: a shock, and any run and floor.
import ./amounts { Amount, Money, Percent, Price, UnitPrice }
import ./market { hundred_percent }
import ./network { Debt, Network }
import ./payout { Funds, funds_of, whole }

// A shock takes a percentage off the asset's price, or off the cash and the loan books of the
// listed institutions.
pub type Target = price | cash_and_loans(List<Size>)

pub data Scenario {
  shock: Percent,  // How much is taken off the target.
  target: Target,
  run: Percent = 0,  // At least this much of each debt to the outside is due now.
  floor: Price = 0,  // Sales don't take the asset's price below this.
}

// Where a shock leaves an institution, before anything is paid or sold.
pub data Position {
  cash: Funds,
  loan_book: Funds,
  due: Money,  // What it has to pay now.
}

// Returns the price after the shock, before anything is sold.
pub fn Scenario.opening_price(self, network: Network) -> Price {
  // Only a shock to the price lowers it, and what's left is rounded up to a millionth.
  spec kept = if @target is :price { 10_000 - @shock.units } else { 10_000 }
  claim (result.units - 1) * 10_000 < network.asset.price.units * kept <= result.units * 10_000

  price = network.asset.price
  match @target {
    :price => price - UnitPrice.units(Int(i128(price.units) * @shock.units / hundred_percent))
    :cash_and_loans(_) => price
  }
}

// Returns a position for each institution.
pub fn Scenario.positions(self, network: Network) -> List<Position> {
  claim result.size == network.institutions.size
  claim every who, position in result { @leaves(position, network, who) }

  due = @amounts_due(network)
  List.filled_by(network.institutions.size, who => Position {
    cash: @left_of(network.institutions[who].cash, who),
    loan_book: @left_of(network.institutions[who].loan_book, who),
    due: due[who],
  })
}

// Those who are named lose just that percentage of their cash and loans, and nobody else loses any.
pub spec fn Scenario.leaves(self, position: Position, network: Network, who: Int) -> Bool {
  kept = (10_000 - @hit_on(who)) * (whole / 10_000)
  position.cash == network.institutions[who].cash.units * kept
    and position.loan_book == network.institutions[who].loan_book.units * kept
    and position.due.units == @due_from(who, network.debts)
}

// This is in hundredths of a percent.
spec fn Scenario.hit_on(self, who: Int) -> Int {
  if @target is :cash_and_loans(hit) and hit.any(each => each == who) { @shock.units } else { 0 }
}

fn Scenario.left_of(self, amount: Amount, owner: Size) -> Funds {
  claim result == amount.units * (10_000 - @hit_on(owner)) * (whole / 10_000)

  funds = funds_of(amount)
  is_hit = @target is :cash_and_loans(hit) and hit.has(owner)
  if is_hit { funds - funds / hundred_percent * @shock.units } else { funds }
}

fn Scenario.amounts_due(self, network: Network) -> List<Money> {
  claim never panics
  claim result.size == network.institutions.size
  claim every who, due in result { due.units == @due_from(who, network.debts) }

  var due = List.filled(network.institutions.size, Money(0))
  for at, debt in network.debts {
    invariant every total in due {
      0 <= total.units <= network.debts[..at].sum(each => each.amount.units)
    }

    due[debt.debtor] += @due_on(debt)
  }

  due
}

fn Scenario.due_on(self, debt: Debt) -> Amount {
  claim result.units == @cents_due(debt)

  is_called_in = debt.creditor is none and debt.percent_due < @run
  if is_called_in { Debt { ..debt, percent_due: @run }.due() } else { debt.due() }
}

pub spec fn Scenario.cents_due(self, debt: Debt) -> Int {
  least = if debt.creditor is none { @run.units } else { 0 }
  debt.amount.units * max(debt.percent_due.units, least) / 10_000
}

// What the institution has to pay now, in cents.
pub spec fn Scenario.due_from(self, who: Int, debts: [Debt]) -> Int {
  debts.sum(debt => if debt.debtor == who { @cents_due(debt) } else { 0 })
}
