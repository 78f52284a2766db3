Shock: 0% off the asset's price
Asset price: 100 before, 100 after the shock, 100 at equilibrium
Failures: 1 of 3 (1 direct, 0 by contagion)
H survives.

Failures by round
Round  Institution  Cause   Asset price
    1  A            direct   100.000000

Shortfalls
Institution    Owes    Pays  Shortfall  Credit loss  Units sold
H            600.00  600.00       0.00        50.00           0
A            100.00   50.00      50.00         0.00           0
B            500.00  500.00       0.00         0.00           0

Capital and funding
Institution  Capital before  Capital after  Due now  Must borrow
H                     50.00           0.00     0.00         0.00
A                    -50.00         -50.00   100.00            -
B                    300.00         300.00     0.00         0.00

Payments by failed institutions (all others pay in full)
Debtor  Creditor  Rank    Owed   Paid  Recovery
A       H            1  100.00  50.00    50.00%

Smallest tested shock that brings down H (in steps of 0.01%):
37.51%, at which it fails by contagion in round 2
