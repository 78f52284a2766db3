import ./network { Asset, Institution }

fn pair() -> Network {
  institutions = [Institution { name: "A", cash: 80 }, Institution { name: "B", cash: 40 }]
  Network(Asset { price: 2, fall_if_all_sold: 0 }, institutions, [], 0)
}

test "a shock to the price leaves cash alone" {
  shock = Shock { size: 12.5, target: :price }
  expect shock.opening_price(pair()) == 1.75
  expect shock.cash_left(pair(), 0) == funds_of(80)
}

test "a shock to cash hits only those who are named, and only once" {
  shock = Shock { size: 12.5, target: :cash([1, 1]) }
  expect shock.opening_price(pair()) == 2
  expect shock.cash_left(pair(), 0) == funds_of(80)
  expect shock.cash_left(pair(), 1) == funds_of(35)
}
