// Bounds the payouts of failed institutions that owe each other, by Gaussian elimination.
import big { Integer }
import ./amounts { Amount }
import ./fine_payout { FinePayout }
import ./network { Book, Network, Tranche }
import ./payout { Funds, PartialRecovery, Payout, funds_of, whole }
import ./unknowns { Unknown, unknown_behind, unknowns_of }

// Returns the limits that shortcut.stet describes. Returns none if that would take more than
// `budget` multiplications.
pub fn find_limits(
  network: Network,
  payouts: [Payout],
  moving: [Size],
  funds: fn(Size) -> Funds,
  budget: Int,
) -> List<FinePayout>? {
  var limits = payouts.map(payout => FinePayout { rounded: payout })
  unknowns = unknowns_of(network, limits, moving)
  tranches = moving.map(who => payouts[who].open_tranche(network.books[who].tranches))
  constraints = List.filled_by(moving.size, at => {
    Constraint.of(tranches[at], network.books[moving[at]], funds(moving[at]), payouts, unknowns)
  })

  recoveries = try highest_recoveries(constraints, budget)
  for at, who in moving {
    fraction = PartialRecovery.of((recoveries[at] + whole - 1) / whole) else continue
    rounding = Int(i128(fraction) * whole - recoveries[at])
    limits[who] = FinePayout { rounded: :partial(rank: tranches[at].rank, fraction), rounding }
  }

  limits
}

// What one tranche can recover, given what the others do. With `r` for the list of recoveries:
//
//     owed × r[this] <= max(0, base + the sum of amount × r[debtor] over the terms)
//
// A tranche's debts have to add up to no more than it owes, over all the constraints' terms.
data Constraint { owed: Amount, base: Funds, terms: List<Term> }
data Term { debtor: Size, amount: Amount }

fn Constraint.of(
  open: Tranche,
  book: Book,
  funds: Funds,
  payouts: [Payout],
  unknowns: [Unknown?],
) -> Constraint {
  var constraint = Constraint { owed: open.owed, base: funds, terms: [] }
  for tranche in book.tranches {
    if tranche.rank < open.rank { constraint.base -= funds_of(tranche.owed) }
  }

  for receivable in book.receivables {
    debtor = unknown_behind(receivable, unknowns) else continue
    constraint.base -= payouts[receivable.debtor].recovered(receivable.amount, receivable.rank)
    constraint.terms.push(Term { debtor: debtor.at, amount: receivable.amount })
  }

  constraint
}

// A recovery to 36 places, with `whole` of these to each part of a plain one.
const fine_whole = i128(whole) * whole
type FineRecovery = i128 where 0 <= it <= fine_whole

// Returns bounds just above the highest recoveries that meet all the constraints. At those bounds,
// each tranche that isn't paid in full gets more than its constraint allows, which is how a caller
// can check them. Returns none if that would take more than `budget` multiplications.
fn highest_recoveries(constraints: [Constraint], budget: Int) -> List<FineRecovery>? {
  rows = constraints.map(constraint => Row.of(constraint))
  var recoveries = List.filled(rows.size, fixed_point(0)), payers = Set<Size>(), work_left = budget

  // The `max` can be dropped from a row that has something to pay with. Solving for those rows only
  // raises what the others have. The rows that remain at the end pay nothing.
  loop {
    known_payers = payers.size
    for index, row in rows {
      if payers.has(index) or row.funds(recoveries).negative { continue }
      payers.add(index)
      recoveries[index] = row.recovery(recoveries)
    }

    if payers.size == known_payers { return recoveries.map(recovery => bound(recovery)) }
    recoveries = try solve(rows, payers, edit work_left)
  }
}

// Returns the recoveries at which the payers pay just what they have, and the rest pay nothing.
fn solve(take rows: List<Row>, payers: Set<Size>, edit work_left: Int) -> List<Integer>? {
  // These are the pending rows that depend on each recovery.
  var creditors = List.filled(rows.size, Set<Size>())
  for index in payers {
    rows[index].weights.retain((debtor, _) => payers.has(debtor))
    for debtor, _ in rows[index].weights { creditors[debtor].add(index) }
  }

  // Substituting a row links each of its creditors to each of its debtors. So the one that makes
  // the fewest links goes next, which keeps a sparse network sparse.
  var pending = payers.keys(), substituted = List<Size>()
  while pending.find_min_by(each => creditors[each].size * rows[each].weights.size) is some(at) {
    index = pending.swap_remove(at)
    for debtor, _ in rows[index].weights { creditors[debtor].swap_remove(index) }
    rows[index].solve_for(index)

    pivot = copy rows[index]
    for creditor in creditors[index].keys() {
      rows[creditor].substitute(index, pivot)
      for debtor, _ in pivot.weights { creditors[debtor].add(creditor) }
    }

    substituted.push(index)
    work_left -= (1 + creditors[index].size) * (1 + pivot.weights.size)
    if work_left < 0 { return none }
  }

  var recoveries = List.filled(rows.size, fixed_point(0))
  for index in reverse substituted { recoveries[index] = rows[index].recovery(recoveries) }
  recoveries
}

// Rows and recoveries have this many binary places, so that rounding stays far below a part of
// `fine_whole`.
const extra_bits = 128

// A constraint in fixed point, with a weight for each recovery that it still depends on.
type Row { owed: Integer, base: Integer, weights: Map<Size, Integer> }

fn fixed_point(n: i128) -> Integer { Integer.from_i128(n).shl(extra_bits) }

fn divide_up(dividend: Integer, divisor: Integer) -> Integer {
  dividend.div_rounded(divisor, :ceiling) else panic("a solved row owes more than 0")
}

// This is more than the terms gain when their debtors' bounds are rounded up to 36 places.
fn margin(constraint: Constraint) -> Integer {
  lent = constraint.terms.sum(term => term.amount.units)
  divide_up(fixed_point(2 * lent + 1), Integer.from_int(whole))
}

fn Row.of(constraint: Constraint) -> Row {
  owed = fixed_point(constraint.owed.units)
  var row = Row { owed, base: fixed_point(constraint.base).add(margin(constraint)), weights: Map() }
  for term in constraint.terms { row.add_weight(term.debtor, fixed_point(term.amount.units)) }
  row
}

fn Row.add_weight(edit self, debtor: Size, weight: Integer) {
  edit total = @weights.get_or_insert(debtor, fixed_point(0))
  total = total.add(weight)
}

// Moves the row's own recovery to the left side.
fn Row.solve_for(edit self, own: Size) {
  if @weights.swap_remove(own) is some(returned) { @owed = @owed.sub(returned) }

  // If all that it pays comes back to it, nothing limits it short of paying in full.
  if @owed.sign() <= 0 {
    self = Row.of(Constraint { owed: 0.01, base: whole, terms: [] })
  }
}

fn Row.substitute(edit self, solved: Size, pivot: Row) {
  share = @weights.swap_remove(solved) else panic("a creditor's row has a weight for its debtor")
  @base = @base.add(divide_up(pivot.base.mul(share), pivot.owed))
  for debtor, weight in pivot.weights {
    @add_weight(debtor, divide_up(weight.mul(share), pivot.owed))
  }
}

fn Row.funds(self, recoveries: [Integer]) -> Integer {
  var funds = @base.shl(extra_bits)
  for debtor, weight in @weights { funds = funds.add(weight.mul(recoveries[debtor])) }
  funds
}

fn Row.recovery(self, recoveries: [Integer]) -> Integer { divide_up(@funds(recoveries), @owed) }

// A recovery can be negative in a closed cycle, where another is held to paying in full.
fn bound(recovery: Integer) -> FineRecovery {
  fine = divide_up(recovery.mul_int(whole), fixed_point(1)).to_i128() else return fine_whole
  max(0, min(fine, fine_whole))
}
