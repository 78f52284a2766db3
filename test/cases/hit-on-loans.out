Shock: 20% off the cash and loans of Alder
Asset price: 100 before, 100 after the shock, 80 at equilibrium
Failures: 2 of 2 (1 direct, 1 by contagion)
Harbor fails by contagion in round 2.

Failures by round
Round  Institution  Cause      Asset price
    1  Alder        direct      100.000000
    2  Harbor       contagion    90.000000

Shortfalls
Institution      Owes      Pays  Shortfall  Credit loss  Units sold
Harbor         930.00    820.00     110.00         0.00          10
Alder        1,850.00  1,600.00     250.00         0.00          10

Capital and funding
Institution  Capital before  Capital after  Due now  Must borrow
Harbor                90.00        -110.00     0.00            -
Alder                150.00        -250.00     0.00            -

Payments by failed institutions (all others pay in full)
Debtor  Creditor   Rank      Owed      Paid  Recovery
Harbor  (outside)     1    930.00    820.00    88.17%
Alder   (outside)     1  1,850.00  1,600.00    86.48%

Smallest tested shock that brings down Harbor (in steps of 1%):
16%, at which it fails by contagion in round 2
