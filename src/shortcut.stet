// Skips ahead when iteration is slow.
//
// If two failed institutions owe each other a billion and are a cent short, each pass lowers their
// payments by a cent. So after many passes, this solves for the payouts that are still moving, with
// all else held where it is. All else can only fall, so the equilibrium is never above the answer.
// None of this is proved, and it needn't be, since jump.stet checks an answer before it's used.
import ./elimination { Constraint, Loan }
import ./fine_payout { FinePayout }
import ./network { Network }
import ./newton
import ./payout { Funds, PartialRecovery, Payout, funds_of, whole }

// Most rounds settle before the first attempt.
const first_wait = 64

// A multiplication in the elimination takes about as long as a pass spends on this many debts.
const debts_per_multiplication = 32

// Elimination copes with any leak, however small, but its work can grow with the cube of the number
// of cycles. With more than about this many, Newton's method is tried first.
const few_cycles = 50

pub type Shortcut {
  last_moved: Map<Size, Int> = Map(),  // The last pass that lowered each institution's payout.
  passes: Int = 0,
  wait: Int = first_wait,
  next_attempt: Int = first_wait,
}

pub fn Shortcut.new() -> Shortcut { Shortcut {} }

pub fn Shortcut.note_move(edit self, institution: Size) { @last_moved[institution] = @passes }

// Call this after each pass. Now and then, it returns a limit for each institution's payout.
// An elimination may take as long as the passes before it did, so it never slows a round by much.
pub fn Shortcut.limits(
  edit self,
  network: Network,
  payouts: [Payout],
  funds: fn(Size) -> Funds,
) -> List<FinePayout>? {
  @passes += 1
  if @passes < @next_attempt { return none }

  moving = @last_moved.filter_map((institution, pass) => if pass >= @passes / 2 {
    institution
  } else {
    none
  })

  budget = @wait * (1 + network.debts.size / debts_per_multiplication)
  limits =
    estimate(network, payouts, moving, funds) else solve(network, payouts, moving, budget, funds)
  if limits is none { @wait *= 2 }
  @next_attempt = @passes + @wait
  limits
}

// Returns none if Newton's method lowers no payout, since elimination is finer, and still might.
fn estimate(
  network: Network,
  payouts: [Payout],
  moving: [Size],
  funds: fn(Size) -> Funds,
) -> List<FinePayout>? {
  if not is_tangled(network, moving) { return none }

  var limits = try newton.limits(network, payouts, moving, funds)
  for who, payout in payouts {
    if payout.is_below(limits[who].rounded) { limits[who] = FinePayout { rounded: payout } }
  }

  if moving.any(who => limits[who].rounded.is_below(payouts[who])) { limits } else { none }
}

// A line or a tree has about one linked pair for each institution, and each pair more adds a cycle.
fn is_tangled(network: Network, moving: [Size]) -> Bool {
  members = Set.of(moving)
  var pairs = Set<(Size, Size)>()
  for who in moving {
    for loan in network.books[who].loans {
      if members.has(loan.debtor) { pairs.add((min(who, loan.debtor), max(who, loan.debtor))) }
    }

    if pairs.size > moving.size + few_cycles { return true }
  }

  false
}

// The unknowns are the recoveries on the ranks that the moving institutions pay in part.
fn solve(
  network: Network,
  payouts: [Payout],
  moving: [Size],
  budget: Int,
  funds: fn(Size) -> Funds,
) -> List<FinePayout>? {
  var unknowns = Map<Size, Size>()
  for index, institution in moving { unknowns[institution] = index }

  constraints = moving.map(each => constraint(network, payouts, unknowns, each, funds(each)))
  recoveries = try elimination.highest_recoveries(constraints, budget)

  var limits = payouts.map(payout => FinePayout { rounded: payout })
  for index, institution in moving {
    fraction = PartialRecovery.of((recoveries[index] + whole - 1) / whole) else continue
    payout = Payout.partial(rank: partly_paid_rank(payouts[institution]), fraction)
    if payouts[institution].is_below(payout) { continue }

    rounding = Int(i128(fraction) * whole - recoveries[index])
    limits[institution] = FinePayout { rounded: payout, rounding }
  }

  limits
}

fn constraint(
  network: Network,
  payouts: [Payout],
  unknowns: Map<Size, Size>,
  institution: Size,
  funds: Funds,
) -> Constraint {
  book = network.books[institution]
  rank = partly_paid_rank(payouts[institution])
  var constraint = Constraint { owed: 0, base: funds, loans: [] }
  for tranche in book.tranches {
    if tranche.rank < rank { constraint.base -= funds_of(tranche.owed) }
    if tranche.rank == rank { constraint.owed = tranche.owed }
  }

  for loan in book.loans {
    debtor = unknowns.get(loan.debtor) else continue
    if loan.rank != partly_paid_rank(payouts[loan.debtor]) { continue }
    constraint.base -= payouts[loan.debtor].recovered(loan.amount, loan.rank)
    constraint.loans.push(Loan { debtor, amount: loan.amount })
  }

  constraint
}

fn partly_paid_rank(payout: Payout) -> Int {
  :partial(rank, _) = payout else panic("a payout that has moved is partial")
  rank
}
