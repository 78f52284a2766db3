// What both of the shortcut's methods solve for: the recovery on each moving institution's open
// tranche.
import ./fine_payout { FinePayout }
import ./network { Network, Receivable, Tranche }

// The open tranche of the institution at this place in `moving`.
pub data Unknown { at: Size, tranche: Tranche }

// Returns an item for each institution, which is none unless it's moving.
pub fn unknowns_of(network: Network, payouts: [FinePayout], moving: [Size]) -> List<Unknown?> {
  var unknowns = List<Unknown?>.filled(payouts.size, none)
  for at, who in moving {
    tranche = payouts[who].rounded.open_tranche(network.books[who].tranches)
    unknowns[who] = Unknown { at, tranche }
  }

  unknowns
}

// Returns the unknown that the payment on this debt depends on, if there is one.
pub fn unknown_behind(receivable: Receivable, unknowns: [Unknown?]) -> Unknown? {
  unknown = try unknowns[receivable.debtor]
  if receivable.rank == unknown.tranche.rank { unknown } else { none }
}
