import ./amounts { Amount }
import ./network { Asset }
import ./samples { bank, network_of, owes, price_shock }

fn own_standing(network: Network, scenario: Scenario) -> Standing {
  clear(network, scenario).state.standings(network)[0]
}

test "capital is rounded down, even below 0, and borrowing up" {
  (loan_book, capital, borrowing): (Amount, Money, Money?) =
    each((1, 0.33, 0.67), (0.67, 0, 0.67), (0.66, -0.01, none))
  asset = Asset { price: 0.333333, fall_if_all_sold: 0 }
  network = Network(asset, [bank(0, 1, loan_book)], [owes(0, none, 1)], 0)
  expect own_standing(network, price_shock(0))
    == Standing { capital_before: capital, capital_after: capital, due: 1, borrowing }
}

test "units that aren't sold lose their worth too" {
  network = network_of([bank(0, 10)], [owes(0, none, 50, percent_due: 10)], 20)
  expect own_standing(network, price_shock(0))
    == Standing { capital_before: 50, capital_after: 48, due: 5, borrowing: 0 }
}

test "a shortage that rounding hides is neither negative capital nor borrowing" {
  // The bank is a ten-thousandth of a cent short, from the start or after the shock.
  (price, size): (Price, Percent) = each((0.009999, 0), (0.01, 0.01))
  loan_book: Amount = each(0, 50)
  owed: Amount = 2_000_000_000_000.01
  banks = [bank(owed - 0.01 - loan_book, 1, loan_book)]
  network = Network(Asset { price, fall_if_all_sold: 0 }, banks, [owes(0, none, owed)], 0)
  expect own_standing(network, price_shock(size))
    == Standing { capital_before: 0, capital_after: 0, due: owed, borrowing: loan_book }
}

test "a solvent bank has to borrow a cent for even the smallest gap" {
  asset = Asset { price: 0.009999, fall_if_all_sold: 0 }
  banks = [bank(2_000_000_000_000, 1, loan_book: 1)]
  network = Network(asset, banks, [owes(0, none, 2_000_000_000_000.01)], 0)
  expect own_standing(network, price_shock(0)).borrowing == 0.01
}
