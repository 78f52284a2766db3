Shock: 55.5% off the asset's price
Asset price: 100 before, 44.5 after the shock, 44.5 at equilibrium
Failures: 2 of 2 (1 direct, 1 by contagion)
Harbor fails by contagion in round 2.

Failures by round
Round  Institution  Cause      Asset price
    1  Alder        direct       44.500000
    2  Harbor       contagion    44.500000

Shortfalls
Institution      Owes      Pays  Shortfall  Credit loss  Units sold
Harbor       1,100.00  1,039.50      60.50       260.50           0
Alder          800.00    539.50     260.50         5.50          10

Capital and funding
Institution  Capital before  Capital after   Due now  Must borrow
Harbor               200.00         -60.50  1,100.00            -
Alder                300.00        -260.50    800.00            -

Payments by failed institutions (all others pay in full)
Debtor  Creditor   Rank      Owed    Paid  Recovery
Harbor  Alder         1    100.00   94.50    94.50%
Harbor  (outside)     1  1,000.00  945.00    94.50%
Alder   Harbor        1    600.00  404.62    67.43%
Alder   Harbor        1    200.00  134.87    67.43%

Smallest tested shock that brings down Harbor (in steps of 30%):
55.5%, at which it fails by contagion in round 2
