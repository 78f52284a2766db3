// Skips ahead when iteration is slow.
//
// If two failed institutions owe each other a billion and are a cent short, each pass lowers their
// payments by a cent. So after many passes, this solves for the payouts that are still moving, with
// all else held where it is. All else can only fall, so the equilibrium is never above the answer.
//
// It has two methods, in newton.stet and elimination.stet. Each finds a limit for every
// institution's payout, at which the moving ones pay a shade more than they have, and the rest are
// held where they are. None of this is proved, and it needn't be, since jump.stet checks that.
import ./elimination
import ./fine_payout { FinePayout }
import ./network { Network }
import ./newton
import ./payout { Funds, Payout }

// Most rounds settle before the first attempt.
const first_wait = 64

// A multiplication in the elimination takes about as long as a pass spends on this many debts.
const debts_per_multiplication = 32

// Elimination copes with any leak, however small, but its work can grow with the cube of the number
// of cycles. With more than about this many, Newton's method is tried first.
const few_cycles = 50

pub type Shortcut {
  last_moved: Map<Size, Int> = Map(),  // The last pass that lowered each institution's payout.
  passes: Int = 0,
  wait: Int = first_wait,
  next_attempt: Int = first_wait,
}

pub fn Shortcut.new() -> Shortcut { Shortcut {} }

pub fn Shortcut.note_move(edit self, institution: Size) { @last_moved[institution] = @passes }

// Call this after each pass. Now and then, it returns a limit for each institution's payout, which
// is no higher than that payout.
pub fn Shortcut.after_pass(
  edit self,
  network: Network,
  payouts: [Payout],
  funds: fn(Size) -> Funds,
) -> List<FinePayout>? {
  @passes += 1
  if @passes < @next_attempt { return none }

  moving = @last_moved.filter_map((institution, pass) => if pass >= @passes / 2 {
    institution
  } else {
    none
  })

  // An elimination may take about as long as the passes that it waited for. If Newton's method runs
  // first, that comes on top, and only its own counts of steps and passes bound it.
  budget = @wait * (1 + network.debts.size / debts_per_multiplication)
  limits = by_either_method(network, payouts, moving, funds, budget)
  if limits is none { @wait *= 2 }
  @next_attempt = @passes + @wait
  capped(try limits, payouts)
}

fn by_either_method(
  network: Network,
  payouts: [Payout],
  moving: [Size],
  funds: fn(Size) -> Funds,
  budget: Int,
) -> List<FinePayout>? {
  // If Newton's method lowers no payout, elimination still might, since it's finer.
  if is_tangled(network, moving)
      and newton.find_limits(network, payouts, moving, funds) is some(limits)
      and moving.any(who => limits[who].rounded.is_below(payouts[who])) {
    return limits
  }

  elimination.find_limits(network, payouts, moving, funds, budget)
}

fn capped(take limits: List<FinePayout>, payouts: [Payout]) -> List<FinePayout> {
  for who, payout in payouts {
    if payout.is_below(limits[who].rounded) { limits[who] = FinePayout { rounded: payout } }
  }

  limits
}

// A line or a tree has about one linked pair for each institution, and each pair more adds a cycle.
fn is_tangled(network: Network, moving: [Size]) -> Bool {
  members = Set.of(moving)
  var pairs = Set<(Size, Size)>()
  for who in moving {
    for receivable in network.books[who].receivables {
      if members.has(receivable.debtor) {
        pairs.add((min(who, receivable.debtor), max(who, receivable.debtor)))
      }
    }

    if pairs.size > moving.size + few_cycles { return true }
  }

  false
}
