Shock: 1% off the cash and loans of Alder, with a run of 40% and a floor of 90
Asset price: 100 before, 100 after the shock, 90 at equilibrium
Failures: 0 of 3 (0 direct, 0 by contagion)
Harbor survives, but must borrow 20.00.

No institution fails.

Shortfalls
Institution      Owes      Pays  Shortfall  Credit loss  Units sold
Harbor       9,300.00  9,300.00       0.00         0.00          30
Alder        9,500.00  9,500.00       0.00         0.00          29
Birch        9,000.00  9,000.00       0.00         0.00          18

Capital and funding
Institution  Capital before  Capital after   Due now  Must borrow
Harbor               700.00         400.00  3,720.00        20.00
Alder                500.00          40.00  3,600.00         0.00
Birch              1,000.00         700.00  3,600.00         0.00

Every debt is paid in full.

Smallest tested shock that brings down Harbor (in steps of 1%):
9%, at which it fails by contagion in round 2
