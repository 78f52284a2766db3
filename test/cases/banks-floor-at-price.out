Shock: 10% off the cash and loans of Alder, with a run of 40% and a floor of 100
Asset price: 100 before, 100 after the shock, 100 at equilibrium
Failures: 1 of 3 (1 direct, 0 by contagion)
Harbor survives.

Failures by round
Round  Institution  Cause   Asset price
    1  Alder        direct   100.000000

Shortfalls
Institution      Owes      Pays  Shortfall  Credit loss  Units sold
Harbor       9,300.00  9,300.00       0.00       100.00          28
Alder        9,500.00  9,400.00     100.00         0.00          40
Birch        9,000.00  9,000.00       0.00         0.00          16

Capital and funding
Institution  Capital before  Capital after   Due now  Must borrow
Harbor               700.00         600.00  3,720.00         0.00
Alder                500.00        -100.00  3,600.00            -
Birch              1,000.00       1,000.00  3,600.00         0.00

Payments by failed institutions (all others pay in full)
Debtor  Creditor   Rank      Owed      Paid  Recovery
Alder   (outside)     1  9,000.00  9,000.00   100.00%
Alder   Harbor        2    500.00    400.00    80.00%

Smallest tested shock that brings down Harbor (in steps of 1%):
none, even at 100%
