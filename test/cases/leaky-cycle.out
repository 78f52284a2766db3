Shock: 0% off the asset's price
Asset price: 100 before, 100 after the shock, 100 at equilibrium
Failures: 2 of 2 (1 direct, 1 by contagion)
Harbor fails by contagion in round 2.

Failures by round
Round  Institution  Cause      Asset price
    1  Alder        direct      100.000000
    2  Harbor       contagion   100.000000

Shortfalls
Institution              Owes            Pays       Shortfall     Credit loss  Units sold
Harbor       1,000,000,000.00  250,000,000.00  750,000,000.00  750,000,000.00           0
Alder        1,000,000,004.00  250,000,001.00  750,000,003.00  750,000,000.00           0

Capital and funding
Institution  Capital before    Capital after           Due now  Must borrow
Harbor                 0.00  -750,000,000.00  1,000,000,000.00            -
Alder                 -3.00  -750,000,003.00  1,000,000,004.00            -

Payments by failed institutions (all others pay in full)
Debtor  Creditor   Rank              Owed            Paid  Recovery
Harbor  Alder         1  1,000,000,000.00  250,000,000.00    25.00%
Alder   (outside)     1              4.00            1.00    25.00%
Alder   Harbor        1  1,000,000,000.00  250,000,000.00    25.00%

Smallest tested shock that brings down Harbor (in steps of 1%):
0%, at which it fails by contagion in round 2
