// A network of institutions, their debts, and the market for the asset that they hold.
import unicode
import ./amounts { Amount, Money, Percent, Price, Rank, Units, max_money }

pub data Asset {
  price: Price,
  fall_if_all_sold: Percent,  // How far the price falls if every unit in the network is sold.
}

pub data Institution { name: Text, cash: Amount = 0, holdings: Units = 0 }

// The debtor and the creditor are positions in the list of institutions. A debt with no creditor is
// owed outside the network, for example to depositors.
pub data Debt { debtor: Size, creditor: Size?, amount: Amount, rank: Rank }

// All that one institution owes at one rank.
pub data Tranche { rank: Rank, owed: Amount }

// One institution's debts, arranged for clearing.
pub data Book {
  tranches: List<Tranche>,  // What it owes, in the order of payment.
  loans: List<Debt>,        // What it's owed.
}

pub type Network {
  pub readonly asset: Asset,
  pub readonly institutions: List<Institution>,
  pub readonly debts: List<Debt>,
  pub readonly own_bank: Size,
  pub readonly books: List<Book>,  // One for each institution.
  pub readonly total_holdings: Units,
}

pub table TooLarge | what: Str {
  debts            | "the debts add up to"
  holdings         | "the holdings add up to"
  value            | "the holdings are worth"
}

pub fn Network.new(
  asset: Asset,
  take institutions: List<Institution>,
  take debts: List<Debt>,
  own_bank: Size,
) -> Network {
  require own_bank < institutions.size
  require debts.all(debt => debt.is_within(institutions.size))

  if debts.sum(debt => i128(debt.amount.units)) > Money(max_money).units { fail TooLarge.debts }
  total_holdings =
    Units.of(institutions.sum(each => i128(each.holdings))) else fail TooLarge.holdings
  if i128(total_holdings) * asset.price.units > i128(max_money) * Price(1).units {
    fail TooLarge.value
  }

  books = books_of(institutions.size, debts)
  Network { asset, institutions, debts, own_bank, books, total_holdings }
}

pub fn Network.find(self, name: Str) -> Size? {
  key = unicode.name_key(name)
  @institutions.find_where(institution => unicode.name_key(institution.name) == key)
}

fn Debt.is_within(self, institution_count: Int) -> Bool {
  @debtor < institution_count and (@creditor is not some(creditor) or creditor < institution_count)
}

fn books_of(institution_count: Size, debts: [Debt]) -> List<Book> {
  var books = List.filled(institution_count, Book { tranches: [], loans: [] })
  for debt in debts.sorted_by(debt => debt.rank) {
    if debt.amount == 0 { continue }
    if debt.creditor is some(creditor) { books[creditor].loans.push(debt) }

    edit tranches = books[debt.debtor].tranches
    if tranches.last()?.rank != debt.rank { tranches.push(Tranche { rank: debt.rank, owed: 0 }) }
    tranches[tranches.size - 1].owed += debt.amount
  }

  books
}
