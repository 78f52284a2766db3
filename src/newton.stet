// Bounds the payouts of many failed institutions that owe each other, by Newton's method.
//
// It starts with them paying nothing. Each step works out how far each one's books are out of
// balance, and corrects them all in floating point, as if nobody's money would cross into another
// rank. So the first steps find the ranks that are paid in part, and the rest add digits.
import ./fine_payout { FinePayout, rounding_received }
import ./flows { Share }
import ./network { Book, Network, Tranche, total_owed }
import ./payout { Funds, Payout, affordable, whole }
import ./unknowns { Unknown, unknown_behind, unknowns_of }

// It usually takes 10 to 20, and more if the institutions owe each other at several ranks.
const max_steps = 100

// A step may take this many passes for each receivable that the average institution has. The fewer
// there are, the better elimination does, and so the sooner it's worth giving up.
const passes_per_receivable = 30

// Returns the limits that shortcut.stet describes. Returns none if the steps don't get there soon,
// as they may not if the institutions are far apart or hardly anything leaks.
pub fn find_limits(
  network: Network,
  payouts: [Payout],
  moving: [Size],
  funds: fn(Size) -> Funds,
) -> List<FinePayout>? {
  require not moving.is_empty()

  var guess = payouts.map(payout => FinePayout { rounded: payout })
  max_passes =
    passes_per_receivable * moving.sum(who => network.books[who].receivables.size) / moving.size
  own_funds = moving.map(who => funds(who) - receipts(network.books[who], guess))
  margins = moving.map(who => margin(network.books[who]))
  for who in moving {
    guess[who].rounded = affordable(network.books[who].tranches, 0)
  }

  var last_unknowns = List<Unknown?>(), shares = List<List<Share>>()
  var damping = Damping {}
  for step in 0..max_steps {
    gaps = List.filled_by(moving.size, at => {
      surplus(network, guess, moving[at], own_funds[at]) + 2.0 * margins[at]
    })

    if every at in 0..gaps.size { gaps[at].abs() < margins[at] } { return guess }

    // If a step overshoots to paying in full, any more money still goes to the last tranche.
    // Letting it stop there would look like a leak that the cycle doesn't have.
    unknowns = unknowns_of(network, guess, moving)
    if unknowns != last_unknowns { shares = shares_of(unknowns, network, moving) }
    last_unknowns = unknowns

    corrections = flows.totals(shares, gaps, max_passes) else {
      if step == 0 { return none }

      // The last step may have led to a cycle with no leak. Giving it one shows the way out.
      try flows.totals(with_a_leak(shares), gaps, max_passes)
    }

    stride = damping.stride(corrections)
    for at, who in moving {
      guess[who] = try corrected(guess[who], stride * corrections[at], network.books[who].tranches)
    }
  }

  none
}

// With several ranks, full steps can overshoot to and fro for ever. So once a step turns back, none
// may be more than half as long as the one before it.
data Damping { was_rising: Bool = true, last_length: F64 = 0.0, longest: F64 = F64.infinity() }

// Returns the part of the corrections to make.
fn Damping.stride(edit self, corrections: [F64]) -> F64 {
  is_rising = corrections.sum() > 0.0
  if is_rising != @was_rising { @longest = @last_length / 2.0 }

  length = corrections.sum(correction => correction.abs())
  (@was_rising, @last_length) = (is_rising, min(length, @longest))
  @last_length / length
}

// This is far less than rounding a recovery can add to a payout, but well above the error of
// floating point. Like all the money here, it's in the same parts of a cent as Funds.
fn margin(book: Book) -> F64 {
  lent = book.receivables.sum(receivable => receivable.amount.units)
  1e-3 + 1e-13 * F64(lent + total_owed(book.tranches).units)
}

fn receipts(book: Book, guess: [FinePayout]) -> Funds {
  book.receivables.sum(
    receivable => guess[receivable.debtor].rounded.recovered(receivable.amount, receivable.rank)
  )
}

// Returns what the institution has less what it pays, with the limits' rounding taken back.
fn surplus(network: Network, guess: [FinePayout], who: Size, own_funds: Funds) -> F64 {
  book = network.books[who]
  F64(own_funds + receipts(book, guess) - guess[who].rounded.total(book.tranches))
    + estimated_rounding(guess[who], book.tranches)
    - F64(rounding_received(network, guess, who)) / F64(whole)
}

// Returns what rounding adds to the payout.
fn estimated_rounding(limit: FinePayout, tranches: [Tranche]) -> F64 {
  F64(limit.rounded.open_tranche(tranches).owed.units) * F64(limit.rounding) / F64(whole)
}

// Returns each moving institution's shares of any more that the others pay.
fn shares_of(unknowns: [Unknown?], network: Network, moving: [Size]) -> List<List<Share>> {
  moving.map(who => {
    network.books[who].receivables.filter_map(receivable => {
      debtor = try unknown_behind(receivable, unknowns)
      Share {
        debtor: debtor.at,
        part: F64(receivable.amount.units) / F64(debtor.tranche.owed.units),
      }
    })
  })
}

// This leaks about as much as if one institution passed nothing on.
fn with_a_leak(shares: [List<Share>]) -> List<List<Share>> {
  kept = 1.0 - 1.0 / F64(shares.size)
  shares.map(each => each.map(share => Share { ..share, part: kept * share.part }))
}

// Returns the limit that pays this much more, or none if that's beyond any sum of money.
fn corrected(limit: FinePayout, correction: F64, tranches: [Tranche]) -> FinePayout? {
  total = limit.rounded.total(tranches)
  change = correction - estimated_rounding(limit, tranches)
  payout = affordable(tranches, max(total + try to_funds(change), 0))
  if payout is not :partial(_, fraction) or fraction == 0 { return FinePayout { rounded: payout } }

  // After a large change this is only noise, which a later step corrects.
  added = F64(payout.total(tranches) - total) - change
  rounding = added / F64(payout.open_tranche(tranches).owed.units)
  FinePayout { rounded: payout, rounding: (rounding * F64(whole)).to_int_clamped(0, whole - 1) }
}

// Returns the least Funds that are no less than the estimate. A float only converts to an Int, so
// this takes it in two halves.
fn to_funds(estimate: F64) -> Funds? {
  high = estimate.ldexp(-62).trunc()
  low = (estimate - high.ldexp(62)).ceil()
  i128(try high.to_int()) * (1 << 62) + try low.to_int()
}
