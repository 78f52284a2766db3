Shock: 30% off the asset's price
Asset price: 10 before, 7 after the shock, 7 at equilibrium
Failures: 2 of 4 (2 direct, 0 by contagion)
Harbor survives.

Failures by round
Round  Institution  Cause   Asset price
    1  Alder        direct     7.000000
    1  Birch        direct     7.000000

Shortfalls
Institution  Owes  Pays  Shortfall  Credit loss  Units sold
Harbor       8.00  8.00       0.00         2.00           0
Alder        3.00  1.00       2.00         0.00           0
Birch        3.00  1.00       2.00         0.00           0
Cedar        7.00  7.00       0.00         0.00           1

Capital and funding
Institution  Capital before  Capital after  Due now  Must borrow
Harbor                 2.00           0.00     8.00         0.00
Alder                 -2.00          -2.00     3.00            -
Birch                 -2.00          -2.00     3.00            -
Cedar                  3.00           0.00     7.00         0.00

Payments by failed institutions (all others pay in full)
Debtor  Creditor   Rank  Owed  Paid  Recovery
Alder   Harbor        1  1.00  0.33    33.33%
Alder   (outside)     1  2.00  0.66    33.33%
Birch   Harbor        1  2.00  0.66    33.33%
Birch   (outside)     1  1.00  0.33    33.33%

Smallest tested shock that brings down Harbor (in steps of 0.5%):
30.5%, at which it fails by contagion in round 2
