Shock: 10% off the asset's price, with a floor of 75
Asset price: 100 before, 90 after the shock, 75 at equilibrium
Failures: 2 of 3 (1 direct, 1 by contagion)
Harbor fails by contagion in round 2.

Failures by round
Round  Institution  Cause      Asset price
    1  Alder        direct       90.000000
    2  Harbor       contagion    75.000000

Shortfalls
Institution      Owes      Pays  Shortfall  Credit loss  Units sold
Harbor       1,200.00  1,170.00      30.00        80.00          10
Alder        2,000.00  1,600.00     400.00         0.00          20
Birch        1,000.00  1,000.00       0.00         0.00          10

Capital and funding
Institution  Capital before  Capital after   Due now  Must borrow
Harbor               300.00         -30.00  1,200.00            -
Alder                100.00        -400.00  2,000.00            -
Birch                300.00          50.00  1,000.00         0.00

Payments by failed institutions (all others pay in full)
Debtor  Creditor   Rank      Owed      Paid  Recovery
Harbor  (outside)     1  1,200.00  1,170.00    97.50%
Alder   (outside)     1  1,600.00  1,280.00    80.00%
Alder   Harbor        1    400.00    320.00    80.00%

Smallest tested shock that brings down Harbor (in steps of 1%):
0%, at which it fails by contagion in round 3
