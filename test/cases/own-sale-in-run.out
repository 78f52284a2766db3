Shock: 0% off the asset's price, with a run of 47.5%
Asset price: 100 before, 100 after the shock, 80 at equilibrium
Failures: 2 of 2 (1 direct, 1 by contagion)
Harbor fails by contagion in round 2.

Failures by round
Round  Institution  Cause      Asset price
    2  Harbor       contagion    88.000000
    2  Alder        direct       88.000000

Shortfalls
Institution      Owes    Pays  Shortfall  Credit loss  Units sold
Harbor       1,000.00  850.00     150.00         0.00          10
Alder        1,000.00  849.99     150.01         0.00          10

Capital and funding
Institution  Capital before  Capital after  Due now  Must borrow
Harbor                50.00        -150.00   475.00            -
Alder                 49.99        -150.01   475.00            -

Payments by failed institutions (all others pay in full)
Debtor  Creditor   Rank      Owed    Paid  Recovery
Harbor  (outside)     1  1,000.00  850.00    85.00%
Alder   (outside)     1  1,000.00  849.99    84.99%

Smallest tested shock that brings down Harbor (in steps of 1%):
0%, at which it fails by contagion in round 2
