Shock: 0% off the asset's price, with a run of 33.33%
Asset price: 0.333333 before, 0.333333 after the shock, 0.333333 at equilibrium
Failures: 1 of 2 (1 direct, 0 by contagion)
Harbor survives, but must borrow 103.00.

Failures by round
Round  Institution  Cause   Asset price
    1  Alder        direct     0.333333

Shortfalls
Institution    Owes    Pays  Shortfall  Credit loss  Units sold
Harbor       300.01  300.01       0.00         0.00           1
Alder        101.00  100.99       0.01         0.00           3

Capital and funding
Institution  Capital before  Capital after  Due now  Must borrow
Harbor               200.32         200.32   103.33       103.00
Alder                 -0.01          -0.01    33.66            -

Payments by failed institutions (all others pay in full)
Debtor  Creditor   Rank    Owed    Paid  Recovery
Alder   (outside)     1  101.00  100.99    99.99%

Smallest tested shock that brings down Harbor (in steps of 1%):
none, even at 100%
