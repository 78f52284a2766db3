Shock: 0% off the asset's price
Asset price: 100 before, 100 after the shock, 80 at equilibrium
Failures: 2 of 2 (1 direct, 1 by contagion)
Harbor fails by contagion in round 2.

Failures by round
Round  Institution  Cause      Asset price
    2  Harbor       contagion    80.000000
    2  Alder        direct       80.000000

Shortfalls
Institution    Owes    Pays  Shortfall  Credit loss  Units sold
Harbor       900.00  800.00     100.00         0.00          10
Alder        900.01  800.00     100.01         0.00          10

Capital and funding
Institution  Capital before  Capital after  Due now  Must borrow
Harbor               100.00        -100.00   900.00            -
Alder                 99.99        -100.01   900.01            -

Payments by failed institutions (all others pay in full)
Debtor  Creditor   Rank    Owed    Paid  Recovery
Harbor  (outside)     1  900.00  800.00    88.88%
Alder   (outside)     1  900.01  800.00    88.88%

Smallest tested shock that brings down Harbor (in steps of 1%):
0%, at which it fails by contagion in round 2
