// The ways in which a network could settle, in exact fractions. Every equilibrium is one of them.
// They're only for claims, which say that none is better for anyone than the one that's reported.
import ./amounts { Price }
import ./market { sale_price, worth }
import ./network { Debt, Network, owed_by }
import ./payout { whole }
import ./scenario { Position }

// An institution pays the ranks before `rank` in full, a fraction of that rank, and nothing after.
pub spec data Conduct { rank: Int, fraction: Int, units_sold: Int }

// There are `whole × scale` parts to a recovery or a cent. The scale may be any size, so that any
// fractions can be written. The price is in millionths.
pub spec data Settlement { scale: Int, conduct: List<Conduct>, price: Int }

// The positions, the opening price and the floor are those of a scenario.
pub spec fn Settlement.is_possible(
  self,
  network: Network,
  positions: [Position],
  opening: Price,
  floor: Price,
) -> Bool {
  count = network.institutions.size
  sold = range_list(0, count).sum(who => @units_sold(who))
  held = network.institutions.sum(institution => institution.holdings)
  fall = network.asset.fall_if_all_sold.units
  @scale >= 1
    and @conduct.size == positions.size == count
    and 0 <= @price <= sale_price(opening.units, fall, sold, held, floor.units)
    and every who in 0..count { @is_possible_for(who, network, positions[who]) }
}

// The institution pays no more than it has. It sells all that it holds, unless it can cover its
// debts and less will raise what's due.
pub spec fn Settlement.is_possible_for(
  self,
  who: Int,
  network: Network,
  position: Position,
) -> Bool {
  holdings = network.institutions[who].holdings
  sold = @units_sold(who)
  0 <= @conduct[who].fraction <= whole * @scale
    and 0 <= sold <= holdings
    and @paid_by(who, network.debts) <= @assets(who, network, position)
    and (sold == holdings
      or (@covers_debts(who, network, position) and @covers_due(who, network, position)))
}

pub spec fn Settlement.covers_debts(self, who: Int, network: Network, position: Position) -> Bool {
  @assets(who, network, position) >= owed_by(who, network.debts) * whole * @scale
}

// The institution's cash, loan book, holdings and receipts.
pub spec fn Settlement.assets(self, who: Int, network: Network, position: Position) -> Int {
  holdings = network.institutions[who].holdings
  (position.cash + position.loan_book + worth(holdings, @price)) * @scale
    + @paid_to(who, network.debts)
}

// The institution has enough for what's due from its cash, its sale and its debtors.
pub spec fn Settlement.covers_due(self, who: Int, network: Network, position: Position) -> Bool {
  (position.cash + worth(@units_sold(who), @price)) * @scale + @paid_now_to(who, network.debts)
    >= position.due.units * whole * @scale
}

pub spec fn Settlement.paid_by(self, who: Int, debts: [Debt]) -> Int {
  debts.sum(debt => if debt.debtor == who { @paid_on(debt) } else { 0 })
}

pub spec fn Settlement.paid_to(self, who: Int, debts: [Debt]) -> Int {
  debts.sum(debt => if debt.creditor == who { @paid_on(debt) } else { 0 })
}

pub spec fn Settlement.paid_now_to(self, who: Int, debts: [Debt]) -> Int {
  debts.sum(debt => if debt.creditor == who { @paid_now_on(debt) } else { 0 })
}

pub spec fn Settlement.paid_now_on(self, debt: Debt) -> Int {
  debt.cents_due() * @recovery(debt.debtor, debt.rank)
}

pub spec fn Settlement.paid_on(self, debt: Debt) -> Int {
  debt.amount.units * @recovery(debt.debtor, debt.rank)
}

pub spec fn Settlement.recovery(self, who: Int, rank: Int) -> Int {
  conduct = @conduct.get(who) else return 0
  if rank < conduct.rank {
    whole * @scale
  } else if rank == conduct.rank {
    conduct.fraction
  } else {
    0
  }
}

pub spec fn Settlement.units_sold(self, who: Int) -> Int {
  conduct = @conduct.get(who) else return 0
  conduct.units_sold
}
