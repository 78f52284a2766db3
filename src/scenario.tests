import ./network { Asset, Institution }
import ./samples { bank, network_of, owes }

fn pair() -> Network {
  institutions = [
    Institution { name: "A", cash: 80, loan_book: 16 },
    Institution { name: "B", cash: 40, loan_book: 8 },
  ]
  Network(Asset { price: 2, fall_if_all_sold: 0 }, institutions, [], 0)
}

test "a shock to the price leaves cash and loans alone" {
  scenario = Scenario { shock: 12.5, target: :price }
  expect scenario.opening_price(pair()) == 1.75
  expect scenario.positions(pair())[0].cash == funds_of(80)
  expect scenario.positions(pair())[0].loan_book == funds_of(16)
}

test "a shock to cash and loans hits only those who are named, and only once" {
  scenario = Scenario { shock: 12.5, target: :cash_and_loans([1, 1]) }
  expect scenario.opening_price(pair()) == 2
  expect scenario.positions(pair())[0].cash == funds_of(80)
  expect scenario.positions(pair())[0].loan_book == funds_of(16)
  expect scenario.positions(pair())[1].cash == funds_of(35)
  expect scenario.positions(pair())[1].loan_book == funds_of(7)
}

test "a run raises what's due to the outside, and never lowers it" {
  debts = [owes(0, none, 100, percent_due: 20), owes(1, 0, 100, percent_due: 20)]
  network = network_of([bank(0), bank(0)], debts)
  (run, due): (Percent, Money) = each((0, 20), (19.99, 20), (20.01, 20.01), (100, 100))
  positions = Scenario { shock: 0, target: :price, run }.positions(network)
  expect positions.map(position => position.due) == [due, 20]
}
