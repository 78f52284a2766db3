Shock: 50% off the cash of Harbor, with a floor of 1,100.123456
Asset price: 1,250 before, 1,250 after the shock, 1,100.123456 at equilibrium
Failures: 0 of 1 (0 direct, 0 by contagion)
Harbor survives.

No institution fails.

Shortfalls
Institution              Owes              Pays  Shortfall  Credit loss  Units sold
Harbor       1,100,123,956.00  1,100,123,956.00       0.00         0.00   1,000,000

Capital and funding
Institution  Capital before  Capital after           Due now  Must borrow
Harbor       149,877,044.00           0.00  1,100,123,956.00         0.00

Every debt is paid in full.

Smallest tested shock that brings down Harbor (in steps of 0.5%):
50.5%, at which it fails directly
