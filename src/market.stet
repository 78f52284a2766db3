// The market for the asset: what holdings are worth, what has to be sold, and what that does to the
// price.
import ./amounts { Percent, Percentage, Price, UnitPrice, Units }
import ./payout { Funds, whole }

// A price is in millionths, and so has 10,000 steps to the cent.
const funds_per_price_step = whole / 10_000
pub const hundred_percent = Percentage(100).units

pub fn value_of(units: Units, price: Price) -> Funds {
  i128(units) * price.units * funds_per_price_step
}

// Returns the fewest whole units that raise what's needed, or all of them if that isn't enough.
pub fn units_to_sell(needed: Funds, holdings: Units, price: Price) -> Units {
  claim result == units_needed(needed, holdings, price.units)
  claim result <= holdings
  claim result == holdings or result * price.units * funds_per_price_step >= needed
  claim result == 0 or (result - 1) * price.units * funds_per_price_step < needed

  if needed <= 0 { return 0 }
  if needed >= value_of(holdings, price) { return holdings }

  each_unit = value_of(1, price)
  Int((needed + each_unit - 1) / each_unit)
}

// The price falls in a straight line with the share of the network's holdings that's sold, until it
// meets the floor. The fall is rounded down, so that rounding never causes a failure.
pub fn price_after_sales(
  opening: Price,
  fall_if_all_sold: Percent,
  sold: Units,
  held: Units,
  floor: Price,
) -> Price {
  require sold <= held

  // The price is on the line, rounded up to a millionth, unless the floor holds it up.
  spec on_line = price_on_line(opening.units, fall_if_all_sold.units, sold, held)
  claim result.units == sale_price(opening.units, fall_if_all_sold.units, sold, held, floor.units)
  claim if floor == 0 { result.units == on_line }
  claim if floor <= opening { result.units == max(on_line, floor.units) } else { result == opening }

  // Selling never raises the price, or lowers it by more than selling everything would.
  claim result <= opening
  claim result.units * hundred_percent >= opening.units * (hundred_percent - fall_if_all_sold.units)

  if sold == 0 or opening <= floor { return opening }
  fall = i128(opening.units) * fall_if_all_sold.units * sold / (i128(held) * hundred_percent)
  max(opening - UnitPrice.units(Int(fall)), floor)
}

// Returns the price after selling the fewest units that raise what's needed, or all of them if none
// do, with nobody else selling. With a steep fall, some may be enough although all wouldn't be.
pub fn price_after_raising(
  needed: Funds,
  holdings: Units,
  opening: Price,
  fall_if_all_sold: Percent,
  held: Units,
  floor: Price,
) -> Price {
  require holdings <= held
  claim any units in 0..=holdings {
    is_lone_sale(units, needed, holdings, opening.units, fall_if_all_sold.units, held, floor.units)
      and result.units
        == sale_price(opening.units, fall_if_all_sold.units, units, held, floor.units)
  }

  // Rounding the price gives the proceeds many peaks, so there's no one sale to try. But a larger
  // sale gets no better a price, so this can skip to the units that it would take at the last one.
  var sold: Units = 0
  loop {
    invariant every fewer in 0..sold {
      proceeds(fewer, opening.units, fall_if_all_sold.units, held, floor.units) < needed
    }

    price = price_after_sales(opening, fall_if_all_sold, sold, held, floor)
    if value_of(sold, price) >= needed or sold == holdings { return price }
    sold = units_to_sell(needed, holdings, price)
  }
}

// What the units raise, in parts of a cent. The price is in millionths.
pub spec fn worth(units: Int, price: Int) -> Int { units * price * (whole / 10_000) }

pub spec fn units_needed(needed: Int, holdings: Int, price: Int) -> Int {
  if needed <= 0 { return 0 }
  if price <= 0 or needed >= worth(holdings, price) { return holdings }
  needed.ceil_div(worth(1, price))
}

// The prices are in millionths, and the fall is in hundredths of a percent.
pub spec fn price_on_line(opening: Int, fall_if_all_sold: Int, sold: Int, held: Int) -> Int {
  if held <= 0 { return opening }
  (opening * (held * 10_000 - fall_if_all_sold * sold)).ceil_div(held * 10_000)
}

// The floor stops a fall, but doesn't lift a price that opens below it.
pub spec fn sale_price(opening: Int, fall: Int, sold: Int, held: Int, floor: Int) -> Int {
  max(price_on_line(opening, fall, sold, held), min(floor, opening))
}

// What the units raise if no others are sold.
pub spec fn proceeds(units: Int, opening: Int, fall: Int, held: Int, floor: Int) -> Int {
  worth(units, sale_price(opening, fall, units, held, floor))
}

// These are the fewest units that raise what's needed if no others are sold, or all if none do.
pub spec fn is_lone_sale(
  units: Int,
  needed: Int,
  holdings: Int,
  opening: Int,
  fall: Int,
  held: Int,
  floor: Int,
) -> Bool {
  (units == holdings or proceeds(units, opening, fall, held, floor) >= needed)
    and every fewer in 0..units { proceeds(fewer, opening, fall, held, floor) < needed }
}

pub proof fn no_fewer_units_would_do(needed: Int, holdings: Int, price: Int, units: Int) {
  require holdings >= 0 and price >= 0 and units >= 0

  spec fewest = units_needed(needed, holdings, price)
  claim 0 <= fewest <= holdings and (fewest == holdings or worth(fewest, price) >= needed)
  claim if worth(units, price) >= needed { fewest <= units }
}

pub proof fn more_sales_lower_the_price(opening: Int, fall: Int, fewer: Int, more: Int, held: Int) {
  require opening >= 0 and fall >= 0 and fewer <= more

  claim price_on_line(opening, fall, more, held) <= price_on_line(opening, fall, fewer, held)
}

pub proof fn a_higher_opening_stays_higher(
  lower: Int,
  higher: Int,
  fall: Int,
  sold: Int,
  held: Int,
) {
  require lower <= higher and 0 <= fall <= 10_000 and sold <= held

  claim price_on_line(lower, fall, sold, held) <= price_on_line(higher, fall, sold, held)
}

test "only as many whole units as are needed are sold" {
  unit = value_of(1, 2.5)
  expect unit == payout.funds_of(2.50)
  expect units_to_sell(-unit, 10, 2.5) == 0
  expect units_to_sell(0, 10, 2.5) == 0
  expect units_to_sell(4 * unit, 10, 2.5) == 4
  expect units_to_sell(4 * unit + 1, 10, 2.5) == 5
  expect units_to_sell(11 * unit, 10, 2.5) == 10
}

test "a worthless asset is all sold, but only by those who need cash" {
  expect units_to_sell(1, 10, 0) == 10
  expect units_to_sell(0, 10, 0) == 0
}

test "the price falls with the share that's sold" {
  expect price_after_sales(100, 30, 0, 0, floor: 0) == 100
  expect price_after_sales(100, 30, 5, 10, floor: 0) == 85
  expect price_after_sales(100, 100, 10, 10, floor: 0) == 0
  expect price_after_sales(1, 100, 2, 3, floor: 0) == 0.333334
}

test "a floor stops the fall, but never lifts the price" {
  (floor, price): (Price, Price) =
    each((84.999999, 85), (85, 85), (85.000001, 85.000001), (100, 100), (100.000001, 100))
  expect price_after_sales(100, 30, 5, 10, floor) == price
  expect price_after_sales(100, 30, 0, 10, floor) == 100
}

test "a sale raises what's needed if any number of the units does" {
  // A price of a few millionths is rounded a lot.
  (opening, fall): (Price, Percent) = (each(0, 0.000003, 0.000017, 100), each(0, 20, 66.67, 100))
  floor: Price = each(0, 0.000002, 0.000009, 30, 75)
  var most: Funds = 0, price_at_most = opening
  for holdings in 0..=60 {
    price = price_after_sales(opening, fall, holdings, 60, floor)
    if value_of(holdings, price) > most {
      (most, price_at_most) = (value_of(holdings, price), price)
    }

    expect price_after_raising(most, holdings, opening, fall, 60, floor) == price_at_most
    expect price_after_raising(most + 1, holdings, opening, fall, 60, floor) == price
  }
}

test "the best sale is found among the most units that there can be" {
  // Selling half of them raises the most, unless rounding holds the price up for a few more.
  (held, opening, units, price): (Units, Price, Units, Price) = each(
    (1000, 1_000_000_000_000, 500, 500_000_000_000),
    (30_000_000_000, 30_000, 15_000_000_000, 15_000),
    (1_000_000_000_000_000, 1, 500_000_999_999_999, 0.5),
  )

  most = value_of(units, price)
  expect price_after_raising(most, held, opening, 100, held, floor: 0) == price
  expect price_after_raising(most + 1, held, opening, 100, held, floor: 0) == 0
}
