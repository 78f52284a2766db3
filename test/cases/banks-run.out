Shock: 0% off the asset's price, with a run of 40%
Asset price: 100 before, 100 after the shock, 82 at equilibrium
Failures: 2 of 3 (0 direct, 2 by contagion)
Harbor fails by contagion in round 3.

Failures by round
Round  Institution  Cause      Asset price
    2  Alder        contagion    83.600000
    3  Harbor       contagion    82.000000

Shortfalls
Institution      Owes      Pays  Shortfall  Credit loss  Units sold
Harbor       9,300.00  9,240.00      60.00       220.00          30
Alder        9,500.00  9,280.00     220.00         0.00          40
Birch        9,000.00  9,000.00       0.00         0.00          20

Capital and funding
Institution  Capital before  Capital after   Due now  Must borrow
Harbor               700.00         -60.00  3,720.00            -
Alder                500.00        -220.00  3,600.00            -
Birch              1,000.00         460.00  3,600.00         0.00

Payments by failed institutions (all others pay in full)
Debtor  Creditor   Rank      Owed      Paid  Recovery
Harbor  (outside)     1  9,300.00  9,240.00    99.35%
Alder   (outside)     1  9,000.00  9,000.00   100.00%
Alder   Harbor        2    500.00    280.00    56.00%

Smallest tested shock that brings down Harbor (in steps of 1%):
0%, at which it fails by contagion in round 3
