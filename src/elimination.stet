// Bounds the recoveries of failed institutions that owe each other, by Gaussian elimination.
import big { Integer }
import ./amounts { Amount }
import ./payout { Funds, whole }

// What one tranche can recover, given what the others do. With `r` for the list of recoveries:
//
//     owed × r[this] <= max(0, base + the sum of amount × r[debtor] over the loans)
//
// A tranche's debts have to add up to no more than it owes, over all the constraints' loans.
pub data Constraint { owed: Amount, base: Funds, loans: List<Loan> }
pub data Loan { debtor: Size, amount: Amount }

// A recovery to 36 places, with `whole` of these to each part of a plain one.
pub const fine_whole = i128(whole) * whole
pub type FineRecovery = i128 where 0 <= it <= fine_whole

// Returns bounds just above the highest recoveries that meet all the constraints. At those bounds,
// each tranche that isn't paid in full gets more than its constraint allows, which is how a caller
// can check them. Returns none if that would take more than `budget` multiplications.
pub fn highest_recoveries(constraints: [Constraint], budget: Int) -> List<FineRecovery>? {
  var rows = constraints.map(constraint => Row.of(constraint)), work = 0

  // The `max` can be dropped from a row whose base isn't negative, and that row can then be
  // substituted into the others, which only raises their bases. The rows that remain pay nothing.
  while rows.find_where(row => not row.is_solved and not row.base.negative) is some(index) {
    rows[index].solve_for(index)
    pivot = copy rows[index]
    for edit row in rows {
      weight = row.weights.swap_remove(index) else continue
      row.add_share_of(pivot, weight)
      work += 1 + pivot.weights.size
    }

    if work > budget { return none }
  }

  rows.map(row => row.bound())
}

// The rows have this many binary places, so that rounding stays far below a part of `fine_whole`.
const extra_bits = 128

// A constraint in fixed point, with a weight for each recovery that it still depends on.
type Row { owed: Integer, base: Integer, weights: Map<Size, Integer>, is_solved: Bool = false }

fn fixed_point(n: i128) -> Integer { Integer.from_i128(n).shl(extra_bits) }

fn divide_up(dividend: Integer, divisor: Integer) -> Integer {
  dividend.div_rounded(divisor, :ceiling) else panic("a solved row owes more than 0")
}

// This is more than the loans gain when their debtors' bounds are rounded up to 36 places.
fn margin(constraint: Constraint) -> Integer {
  lent = constraint.loans.sum(loan => loan.amount.units)
  divide_up(fixed_point(2 * lent + 1), Integer.from_int(whole))
}

fn Row.of(constraint: Constraint) -> Row {
  owed = fixed_point(constraint.owed.units)
  var row = Row { owed, base: fixed_point(constraint.base).add(margin(constraint)), weights: Map() }
  for loan in constraint.loans { row.add_weight(loan.debtor, fixed_point(loan.amount.units)) }
  row
}

fn Row.add_weight(edit self, debtor: Size, weight: Integer) {
  edit total = @weights.get_or_insert(debtor, fixed_point(0))
  total = total.add(weight)
}

// Moves the row's own recovery to the left side.
fn Row.solve_for(edit self, own: Size) {
  if @weights.swap_remove(own) is some(returned) { @owed = @owed.sub(returned) }

  // If all that it pays comes back to it, nothing limits it short of paying in full.
  if @owed.sign() <= 0 {
    self = Row.of(Constraint { owed: 0.01, base: whole, loans: [] })
  }

  @is_solved = true
}

fn Row.add_share_of(edit self, pivot: Row, share: Integer) {
  @base = @base.add(divide_up(pivot.base.mul(share), pivot.owed))
  for debtor, weight in pivot.weights {
    @add_weight(debtor, divide_up(weight.mul(share), pivot.owed))
  }
}

fn Row.bound(self) -> FineRecovery {
  if not @is_solved { return 0 }
  bound = divide_up(@base.mul_int(whole), @owed).to_i128() else return fine_whole
  min(bound, fine_whole)
}
