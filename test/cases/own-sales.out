Shock: 10% off the asset's price
Asset price: 100 before, 90 after the shock, 72 at equilibrium
Failures: 1 of 1 (1 direct, 0 by contagion)
Harbor fails directly.

Failures by round
Round  Institution  Cause   Asset price
    2  Harbor       direct    72.000000

Shortfalls
Institution    Owes    Pays  Shortfall  Credit loss  Units sold
Harbor       750.00  720.00      30.00         0.00          10

Capital and funding
Institution  Capital before  Capital after  Due now  Must borrow
Harbor               250.00         -30.00   750.00            -

Payments by failed institutions (all others pay in full)
Debtor  Creditor   Rank    Owed    Paid  Recovery
Harbor  (outside)     1  750.00  720.00    96.00%

Smallest tested shock that brings down Harbor (in steps of 1%):
7%, at which it fails directly
