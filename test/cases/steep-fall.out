Shock: 0% off the asset's price
Asset price: 100 before, 100 after the shock, 0 at equilibrium
Failures: 2 of 2 (1 direct, 1 by contagion)
Harbor fails by contagion in round 2.

Failures by round
Round  Institution  Cause      Asset price
    1  Outside      direct      100.000000
    2  Harbor       contagion     0.000000

Shortfalls
Institution    Owes  Pays  Shortfall  Credit loss  Units sold
Harbor       250.00  0.00     250.00         0.00           8
Outside      500.00  0.00     500.00         0.00           2

Capital and funding
Institution  Capital before  Capital after  Due now  Must borrow
Harbor               550.00        -250.00   250.00            -
Outside             -300.00        -500.00   500.00            -

Payments by failed institutions (all others pay in full)
Debtor   Creditor   Rank    Owed  Paid  Recovery
Harbor   (outside)     1  250.00  0.00     0.00%
Outside  (outside)     1  500.00  0.00     0.00%

Smallest tested shock that brings down Harbor (in steps of 1%):
0%, at which it fails by contagion in round 2
