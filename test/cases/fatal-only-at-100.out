Shock: 0% off the asset's price
Asset price: 100 before, 100 after the shock, 98 at equilibrium
Failures: 0 of 1 (0 direct, 0 by contagion)
Harbor survives.

No institution fails.

Shortfalls
Institution    Owes    Pays  Shortfall  Credit loss  Units sold
Harbor       100.00  100.00       0.00         0.00           2

Capital and funding
Institution  Capital before  Capital after  Due now  Must borrow
Harbor             9,900.00       9,700.00   100.00         0.00

Every debt is paid in full.

Smallest tested shock that brings down Harbor (in steps of 30%):
100%, at which it fails directly
