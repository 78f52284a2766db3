Shock: 50% off the cash of Alder
Asset price: 100 before, 100 after the shock, 80 at equilibrium
Failures: 3 of 3 (2 direct, 1 by contagion)
Harbor fails by contagion in round 3.

Failures by round
Round  Institution  Cause      Asset price
    1  Birch        direct      100.000000
    2  Alder        direct       80.000000
    3  Harbor       contagion    80.000000

Shortfalls
Institution      Owes    Pays  Shortfall  Credit loss  Units sold
Harbor       1,140.00  950.00     190.00       200.00           0
Alder        1,150.00  950.00     200.00       150.00          10
Birch          200.00   50.00     150.00         0.00           0

Capital and funding
Institution  Capital before  Capital after   Due now  Must borrow
Harbor                10.00        -190.00  1,140.00            -
Alder                250.00        -200.00  1,150.00            -
Birch               -150.00        -150.00    200.00            -

Payments by failed institutions (all others pay in full)
Debtor  Creditor   Rank      Owed    Paid  Recovery
Harbor  (outside)     1  1,140.00  950.00    83.33%
Alder   Harbor        1  1,150.00  950.00    82.60%
Birch   Alder         1    200.00   50.00    25.00%

Smallest tested shock that brings down Harbor (in steps of 1%):
0%, at which it fails by contagion in round 3
