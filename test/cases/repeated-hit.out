Shock: 50% off the cash of Alder, Birch
Asset price: 100 before, 100 after the shock, 100 at equilibrium
Failures: 2 of 3 (1 direct, 1 by contagion)
Harbor fails by contagion in round 2.

Failures by round
Round  Institution  Cause      Asset price
    1  Alder        direct      100.000000
    2  Harbor       contagion   100.000000

Shortfalls
Institution      Owes    Pays  Shortfall  Credit loss  Units sold
Harbor       1,000.00  800.00     200.00       400.00           0
Alder          900.00  500.00     400.00         0.00           0
Birch          200.00  200.00       0.00         0.00           0

Capital and funding
Institution  Capital before  Capital after   Due now  Must borrow
Harbor               200.00        -200.00  1,000.00            -
Alder                100.00        -400.00    900.00            -
Birch                300.00          50.00    200.00         0.00

Payments by failed institutions (all others pay in full)
Debtor  Creditor   Rank      Owed    Paid  Recovery
Harbor  (outside)     1  1,000.00  800.00    80.00%
Alder   Harbor        1    900.00  500.00    55.55%

Smallest tested shock that brings down Harbor (in steps of 1%):
31%, at which it fails by contagion in round 2
