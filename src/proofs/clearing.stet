part of clearing

proof fn losses_only_deepen(earlier: State, later: State, network: Network) {
  require earlier.fits(network) and later.is_at_most(earlier)

  claim every who in 0..network.institutions.size {
    later.assets(network, who) <= earlier.assets(network, who)
  }
}

proof fn receipts_are_in_the_book(state: State, network: Network, who: Int) {
  require 0 <= who < network.books.size

  claim network.books[who].loans.sum(loan => state.paid_on(loan)) == state.receipts(network, who)

  loans = network.debts.filter(debt => debt.creditor == who and debt.amount > 0)
  permutation_sum(network.books[who].loans, loans, loan => state.paid_on(loan))
  filter_sum(
    network.debts,
    debt => debt.creditor == who and debt.amount > 0,
    loan => state.paid_on(loan),
  )
}
