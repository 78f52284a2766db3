Shock: 0% off the asset's price
Asset price: 100 before, 100 after the shock, 100 at equilibrium
Failures: 0 of 3 (0 direct, 0 by contagion)
Harbor survives.

No institution fails.

Shortfalls
Institution      Owes      Pays  Shortfall  Credit loss  Units sold
Harbor       9,300.00  9,300.00       0.00         0.00           0
Alder        9,500.00  9,500.00       0.00         0.00           0
Birch        9,000.00  9,000.00       0.00         0.00           0

Capital and funding
Institution  Capital before  Capital after  Due now  Must borrow
Harbor               700.00         700.00   465.00         0.00
Alder                500.00         500.00   450.00         0.00
Birch              1,000.00       1,000.00   900.00         0.00

Every debt is paid in full.

Smallest tested shock that brings down Harbor (in steps of 1%):
13%, at which it fails by contagion in round 2
