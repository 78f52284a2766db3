part of clearing

proof fn losses_only_deepen(earlier: State, later: State, network: Network) {
  require earlier.fits(network) and later.is_at_most(earlier)

  claim every who in 0..network.institutions.size {
    later.assets(network, who) <= earlier.assets(network, who)
  }
}

proof fn receipts_are_in_the_book(state: State, network: Network, who: Int) {
  require 0 <= who < network.books.size

  claim network.books[who].loans.sum(loan => state.paid_on(loan)) == state.receipts(network, who)

  loans = network.debts.filter(debt => debt.creditor == who and debt.amount > 0)
  permutation_sum(network.books[who].loans, loans, loan => state.paid_on(loan))
  filter_sum(
    network.debts,
    debt => debt.creditor == who and debt.amount > 0,
    loan => state.paid_on(loan),
  )
}

proof fn nothing_starts_too_low(state: State, network: Network) {
  require state.fits(network) and state.price == state.opening_price

  claim state.price.units >= state.market_price(network)

  everyone = range_list(0, network.institutions.size)
  prove every who in everyone { state.sales(network, who) >= 0 }
  market.more_sales_lower_the_price(
    state.opening_price.units,
    network.asset.fall_if_all_sold.units,
    0,
    everyone.sum(who => state.sales(network, who)),
    network.total_holdings,
  )
}

proof fn lower_states_sell_more(earlier: State, later: State, network: Network) {
  require earlier.fits(network) and later.is_at_most(earlier)

  claim later.market_price(network) <= earlier.market_price(network)

  everyone = range_list(0, network.institutions.size)
  prove every who in everyone { earlier.sales(network, who) <= later.sales(network, who) } by {
    sales_only_grow(earlier, later, network, who)
  }

  sum_le(everyone, who => earlier.sales(network, who), who => later.sales(network, who))
  market.more_sales_lower_the_price(
    earlier.opening_price.units,
    network.asset.fall_if_all_sold.units,
    everyone.sum(who => earlier.sales(network, who)),
    everyone.sum(who => later.sales(network, who)),
    network.total_holdings,
  )
}

proof fn sales_only_grow(earlier: State, later: State, network: Network, who: Int) {
  require earlier.fits(network) and later.is_at_most(earlier)
  require 0 <= who < network.institutions.size

  claim earlier.sales(network, who) <= later.sales(network, who)

  prove later.receipts(network, who) <= earlier.receipts(network, who)

  holdings = network.institutions[who].holdings
  owed = owed_by(who, network.debts) * whole - earlier.cash[who]
  sold = later.sales(network, who)
  market.no_fewer_units_would_do(
    owed - later.receipts(network, who),
    holdings,
    later.price.units,
    0,
  )
  prove worth(sold, later.price.units) <= worth(sold, earlier.price.units)
  market.no_fewer_units_would_do(
    owed - earlier.receipts(network, who),
    holdings,
    earlier.price.units,
    sold,
  )
}
