// The shock that starts a cascade.
import ./amounts { Percent, Price, UnitPrice }
import ./market { hundred_percent }
import ./network { Network }
import ./payout { Funds, funds_of, whole }

// A shock takes a percentage off the asset's price, or off the cash of the listed institutions.
pub type Target = price | cash(List<Size>)
pub data Shock { size: Percent, target: Target }

// Returns the price after the shock, before anything is sold.
pub fn Shock.opening_price(self, network: Network) -> Price {
  // Only a shock to the price lowers it, and what's left is rounded up to a millionth.
  spec kept = if @target is :price { 10_000 - @size.units } else { 10_000 }
  claim (result.units - 1) * 10_000 < network.asset.price.units * kept <= result.units * 10_000

  price = network.asset.price
  match @target {
    :price => price - UnitPrice.units(Int(i128(price.units) * @size.units / hundred_percent))
    :cash(_) => price
  }
}

pub fn Shock.cash_left(self, network: Network, institution: Size) -> Funds {
  require institution < network.institutions.size

  // Those who are named lose just that percentage of their cash, and nobody else loses any.
  spec kept = if @target is :cash(hit) and hit.has(institution) {
    10_000 - @size.units
  } else {
    10_000
  }

  claim result == network.institutions[institution].cash.units * kept * (whole / 10_000)

  cash = funds_of(network.institutions[institution].cash)
  is_hit = @target is :cash(hit) and hit.has(institution)
  if is_hit { cash - cash / hundred_percent * @size.units } else { cash }
}
