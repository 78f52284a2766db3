// A network of institutions, their debts, and the market for the asset that they hold.
import unicode
import ./amounts { Amount, Money, Percent, Price, Rank, Units, max_money }

pub data Asset {
  price: Price,
  fall_if_all_sold: Percent,  // How far the price falls if every unit in the network is sold.
}

pub data Institution {
  name: Text,
  cash: Amount = 0,
  holdings: Units = 0,
  loan_book: Amount = 0,  // What it has lent outside the network. This is never sold.
}

// The debtor and the creditor are positions in the list of institutions. A debt with no creditor is
// owed outside the network, for example to depositors.
pub data Debt {
  debtor: Size,
  creditor: Size?,
  amount: Amount,
  rank: Rank,
  percent_due: Percent = 100,
}

// Returns the part of the debt that's due now, rounded down to a cent.
pub fn Debt.due(self) -> Amount {
  claim result.units == @cents_due()

  Money.units(Int(i128(@amount.units) * @percent_due.units / Percent(100).units))
}

pub spec fn Debt.cents_due(self) -> Int { @amount.units * @percent_due.units / 10_000 }

// What the report calls a creditor outside the network.
pub const outside_name = "(outside)"

// All that one institution owes at one rank.
pub data Tranche { rank: Rank, owed: Amount }

pub fn total_owed(tranches: [Tranche]) -> Money {
  claim result.units == cents_owed(tranches)

  Money.units(tranches.sum(tranche => tranche.owed.units))
}

// A debt as its creditor sees it. Clearing spends most of its time reading these, so they're kept
// small.
pub data Receivable { debtor: Size, rank: Rank, amount: Amount, due: Amount }

pub fn Debt.receivable(self) -> Receivable {
  Receivable { debtor: @debtor, rank: @rank, amount: @amount, due: @due() }
}

// One institution's debts, arranged for clearing.
pub data Book {
  tranches: List<Tranche>,        // What it owes, in the order of payment.
  receivables: List<Receivable>,  // What it's owed.
}

pub type Network {
  pub readonly asset: Asset,
  pub readonly institutions: List<Institution>,
  pub readonly debts: List<Debt>,
  pub readonly own_bank: Size,
  pub readonly books: List<Book>,  // One for each institution.
  pub readonly total_holdings: Units,
}
  claim @books.size == @institutions.size
  claim every book in @books { is_in_rank_order(book.tranches) }
  claim every book in @books {
    every receivable in book.receivables { receivable.debtor < @books.size }
  }
  claim @own_bank < @institutions.size
  claim every debt in @debts { debt.is_within(@institutions.size) }
  claim @debts.sum(debt => debt.amount.units) <= Money(max_money).units
  claim @total_holdings == @institutions.sum(institution => institution.holdings)
  claim every who, book in @books { book.records(who, @debts) }

// The book has each debt that's owed to the institution, and what it owes up to each rank.
pub spec fn Book.records(self, who: Int, debts: [Debt]) -> Bool {
  is_permutation(@receivables, receivables_of(who, debts))
    and cents_owed(@tranches) == owed_by(who, debts)
    and every rank: Int {
      cents_owed_through(rank, @tranches) == owed_through(rank, who, debts)
    }
}

pub spec fn receivables_of(who: Int, debts: [Debt]) -> [Receivable] {
  debts.filter(debt => debt.creditor == who and debt.amount > 0).map(debt => debt.receivable())
}

pub spec fn owed_by(who: Int, debts: [Debt]) -> Int {
  debts.sum(debt => if debt.debtor == who { debt.amount.units } else { 0 })
}

pub spec fn owed_to(who: Int, debts: [Debt]) -> Int {
  debts.sum(debt => if debt.creditor == who { debt.amount.units } else { 0 })
}

pub spec fn due_to(who: Int, debts: [Debt]) -> Int {
  debts.sum(debt => if debt.creditor == who { debt.cents_due() } else { 0 })
}

pub spec fn owed_through(rank: Int, who: Int, debts: [Debt]) -> Int {
  debts.sum(debt => if debt.debtor == who and debt.rank <= rank { debt.amount.units } else { 0 })
}

pub spec fn cents_owed_through(rank: Int, tranches: [Tranche]) -> Int {
  tranches.sum(tranche => if tranche.rank <= rank { tranche.owed.units } else { 0 })
}

pub spec fn is_in_rank_order(tranches: [Tranche]) -> Bool {
  every later in 0..tranches.size {
    every earlier in 0..later { tranches[earlier].rank < tranches[later].rank }
  }
}

pub spec fn cents_owed(tranches: [Tranche]) -> Int { tranches.sum(tranche => tranche.owed.units) }

pub table TooLarge | what: Str {
  debts            | "the debts add up to"
  holdings         | "the holdings add up to"
  value            | "the holdings are worth"
}

pub fn Network.new(
  asset: Asset,
  take institutions: List<Institution>,
  take debts: List<Debt>,
  own_bank: Size,
) -> Network {
  require own_bank < institutions.size
  require debts.all(debt => debt.is_within(institutions.size))

  claim if succeeds {
    result.asset == asset
      and result.own_bank == own_bank
      and result.institutions == old institutions
      and result.debts == old debts
  }

  if debts.sum(debt => i128(debt.amount.units)) > Money(max_money).units { fail TooLarge.debts }
  total_holdings =
    Units.of(institutions.sum(each => i128(each.holdings))) else fail TooLarge.holdings
  if i128(total_holdings) * asset.price.units > i128(max_money) * Price(1).units {
    fail TooLarge.value
  }

  // Copying the books lays them out in order in memory, which nearly halves the time of a pass.
  books = books_of(institutions.size, debts).map(book => copy book)
  Network { asset, institutions, debts, own_bank, books, total_holdings }
}

pub fn Network.everyone(self) -> List<Size> { List<Size>.filled_by(@institutions.size, who => who) }

pub fn Network.find(self, name: Str) -> Size? {
  key = unicode.name_key(name)
  @institutions.find_where(institution => unicode.name_key(institution.name) == key)
}

fn Debt.is_within(self, institution_count: Int) -> Bool {
  @debtor < institution_count and (@creditor is not some(creditor) or creditor < institution_count)
}

fn books_of(institution_count: Size, debts: [Debt]) -> List<Book> {
  claim result.size == institution_count
  claim every book in result { is_in_rank_order(book.tranches) }
  claim every book in result {
    every receivable in book.receivables { receivable.debtor < institution_count }
  }

  claim every who, book in result { book.records(who, debts) }

  var books = List.filled(institution_count, Book { tranches: [], receivables: [] })
  by_rank = debts.sorted_by(debt => debt.rank)
  for at, debt in by_rank {
    invariant every book in books {
      every tranche in book.tranches { at > 0 and tranche.rank <= by_rank[at - 1].rank }
    }

    invariant every who, book in books {
      identical(book.receivables, receivables_of(who, by_rank[..at]))
    }

    invariant every who, book in books { cents_owed(book.tranches) == owed_by(who, by_rank[..at]) }
    invariant every who, book in books {
      every rank: Int {
        cents_owed_through(rank, book.tranches) == owed_through(rank, who, by_rank[..at])
      }
    }

    if debt.amount == 0 { continue }
    if debt.creditor is some(creditor) { books[creditor].receivables.push(debt.receivable()) }

    edit tranches = books[debt.debtor].tranches
    if tranches.last()?.rank != debt.rank { tranches.push(Tranche { rank: debt.rank, owed: 0 }) }
    tranches[tranches.size - 1].owed += debt.amount
  }

  prove every who in 0..institution_count {
    is_permutation(receivables_of(who, by_rank), receivables_of(who, debts))
  } by {
    receivables_in_any_order(who, by_rank, debts)
  }

  books
}

proof fn receivables_in_any_order(who: Int, sorted: [Debt], debts: [Debt]) {
  require is_permutation(sorted, debts)

  claim is_permutation(receivables_of(who, sorted), receivables_of(who, debts))
}

// A total over a book's receivables is a total over the network's debts.
pub proof fn receivables_add_up(network: Network, who: Int, value: fn(Receivable) -> Int) {
  require 0 <= who < network.books.size
  require every debt in network.debts { debt.amount > 0 or value(debt.receivable()) == 0 }

  claim network.books[who].receivables.sum(value)
    == network.debts.sum(debt => if debt.creditor == who { value(debt.receivable()) } else { 0 })

  permutation_sum(network.books[who].receivables, receivables_of(who, network.debts), value)
}
