Shock: 30% off the asset's price, with a floor of 90
Asset price: 100 before, 70 after the shock, 70 at equilibrium
Failures: 2 of 2 (1 direct, 1 by contagion)
Harbor fails by contagion in round 2.

Failures by round
Round  Institution  Cause      Asset price
    1  Alder        direct       70.000000
    2  Harbor       contagion    70.000000

Shortfalls
Institution      Owes    Pays  Shortfall  Credit loss  Units sold
Harbor         800.00  700.00     100.00       300.00           0
Alder        1,000.00  700.00     300.00         0.00          10

Capital and funding
Institution  Capital before  Capital after   Due now  Must borrow
Harbor               200.00        -100.00    800.00            -
Alder                  0.00        -300.00  1,000.00            -

Payments by failed institutions (all others pay in full)
Debtor  Creditor   Rank      Owed    Paid  Recovery
Harbor  (outside)     1    800.00  700.00    87.50%
Alder   Harbor        1  1,000.00  700.00    70.00%

Smallest tested shock that brings down Harbor (in steps of 1%):
21%, at which it fails by contagion in round 2
