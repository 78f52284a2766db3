Shock: 40% off the asset's price
Asset price: 100 before, 60 after the shock, 60 at equilibrium
Failures: 1 of 2 (1 direct, 0 by contagion)
Harbor survives, but must borrow 217.50.

Failures by round
Round  Institution  Cause   Asset price
    1  Alder        direct    60.000000

Shortfalls
Institution      Owes      Pays  Shortfall  Credit loss  Units sold
Harbor       1,000.00  1,000.00       0.00       150.00           2
Alder          800.00    600.00     200.00         0.00          10

Capital and funding
Institution  Capital before  Capital after  Due now  Must borrow
Harbor               250.00          20.00   500.00       217.50
Alder                200.00        -200.00   350.00            -

Payments by failed institutions (all others pay in full)
Debtor  Creditor   Rank    Owed    Paid  Recovery
Alder   Harbor        1  600.00  450.00    75.00%
Alder   (outside)     1  200.00  150.00    75.00%

Smallest tested shock that brings down Harbor (in steps of 1%):
43%, at which it fails by contagion in round 2
