Shock: 50% off the cash of Alder, with a floor of 80
Asset price: 100 before, 100 after the shock, 80 at equilibrium
Failures: 2 of 2 (1 direct, 1 by contagion)
Harbor fails by contagion in round 2.

Failures by round
Round  Institution  Cause      Asset price
    1  Alder        direct      100.000000
    2  Harbor       contagion    80.000000

Shortfalls
Institution    Owes    Pays  Shortfall  Credit loss  Units sold
Harbor       950.00  900.00      50.00       100.00          10
Alder        200.00  100.00     100.00         0.00           0

Capital and funding
Institution  Capital before  Capital after  Due now  Must borrow
Harbor               250.00         -50.00   950.00            -
Alder                  0.00        -100.00   200.00            -

Payments by failed institutions (all others pay in full)
Debtor  Creditor   Rank    Owed    Paid  Recovery
Harbor  (outside)     1  950.00  900.00    94.73%
Alder   Harbor        1  200.00  100.00    50.00%

Smallest tested shock that brings down Harbor (in steps of 1%):
26%, at which it fails by contagion in round 2
