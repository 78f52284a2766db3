Shock: 0% off the asset's price
Asset price: 100 before, 100 after the shock, 100 at equilibrium
Failures: 1 of 2 (1 direct, 0 by contagion)
Harbor survives.

Failures by round
Round  Institution  Cause   Asset price
    1  Alder        direct   100.000000

Shortfalls
Institution    Owes    Pays  Shortfall  Credit loss  Units sold
Harbor         0.00    0.00       0.00         0.01           0
Alder        200.01  150.00      50.01         0.00           0

Capital and funding
Institution  Capital before  Capital after  Due now  Must borrow
Harbor                10.01          10.00     0.00         0.00
Alder                -50.01         -50.01   200.01            -

Payments by failed institutions (all others pay in full)
Debtor  Creditor   Rank    Owed    Paid  Recovery
Alder   (outside)     1  100.00  100.00   100.00%
Alder   Harbor        1    0.00    0.00         -
Alder   (outside)     2  100.00   50.00    50.00%
Alder   Harbor        2    0.00    0.00         -
Alder   Harbor        3    0.00    0.00         -
Alder   Harbor        4    0.01    0.00     0.00%
Alder   (outside)     4    0.00    0.00         -

Smallest tested shock that brings down Harbor (in steps of 1%):
none, even at 100%
