Shock: 0% off the asset's price, with a run of 20% and a floor of 60.5
Asset price: 100 before, 100 after the shock, 96.4 at equilibrium
Failures: 0 of 3 (0 direct, 0 by contagion)
Harbor survives.

No institution fails.

Shortfalls
Institution      Owes      Pays  Shortfall  Credit loss  Units sold
Harbor       9,300.00  9,300.00       0.00         0.00           9
Alder        9,500.00  9,500.00       0.00         0.00           9
Birch        9,000.00  9,000.00       0.00         0.00           0

Capital and funding
Institution  Capital before  Capital after   Due now  Must borrow
Harbor               700.00         592.00  1,860.00         0.00
Alder                500.00         356.00  1,800.00         0.00
Birch              1,000.00         892.00  1,800.00         0.00

Every debt is paid in full.

Smallest tested shock that brings down Harbor (in steps of 1%):
9%, at which it fails by contagion in round 3
