// The kinds of number that a network is described in.

// The limits keep a sum of money exact in an i128 when it's multiplied by a recovery fraction.
pub const max_money = 1_000_000_000_000_000
const max_price = 1_000_000_000_000

pub type Money = Decimal(2)
pub type Amount = Money where 0 <= it <= max_money, "must be from 0 to 1,000,000,000,000,000"

pub type UnitPrice = Decimal(6)
pub type Price = UnitPrice where 0 <= it <= max_price, "must be from 0 to 1,000,000,000,000"

pub type Units = Int where 0 <= it <= max_money, "must be from 0 to 1,000,000,000,000,000"

pub type Percentage = Decimal(2)
pub type Percent = Percentage where 0 <= it <= 100, "must be a percentage from 0 to 100"

// Debts of rank 1 are paid first.
pub type Rank = Int where it >= 1, "must be 1 or more"
