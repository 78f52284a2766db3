Shock: 30% off the asset's price
Asset price: 100 before, 70 after the shock, 59.5 at equilibrium
Failures: 3 of 5 (1 direct, 2 by contagion)
Harbor Bank survives.

Failures by round
Round  Institution    Cause      Asset price
    1  Alder Capital  direct       70.000000
    2  Birch Trust    contagion    59.850000
    3  Cedar Savings  contagion    59.500000

Shortfalls
Institution        Owes      Pays  Shortfall  Credit loss  Units sold
Harbor Bank    9,300.00  9,300.00       0.00       635.00           0
Alder Capital  5,600.00  4,370.00   1,230.00         0.00          60
Birch Trust    5,500.00  4,675.00     825.00       820.00          10
Cedar Savings  5,500.00  5,195.00     305.00       495.00          20
Dune Mutual    6,500.00  6,500.00       0.00       410.00           0

Capital and funding
Institution    Capital before  Capital after   Due now  Must borrow
Harbor Bank          1,900.00         860.00  9,300.00         0.00
Alder Capital        1,200.00      -1,230.00  5,600.00            -
Birch Trust            400.00        -825.00  5,500.00            -
Cedar Savings        1,000.00        -305.00  5,500.00            -
Dune Mutual          2,700.00       1,480.00  6,500.00         0.00

Payments by failed institutions (all others pay in full)
Debtor         Creditor       Rank      Owed      Paid  Recovery
Alder Capital  (outside)         1  2,000.00  2,000.00   100.00%
Alder Capital  Birch Trust       2  2,400.00  1,580.00    65.83%
Alder Capital  Dune Mutual       2  1,200.00    790.00    65.83%
Birch Trust    (outside)         1  3,000.00  3,000.00   100.00%
Birch Trust    Cedar Savings     2  1,500.00  1,005.00    67.00%
Birch Trust    Harbor Bank       2  1,000.00    670.00    67.00%
Cedar Savings  (outside)         1  4,000.00  4,000.00   100.00%
Cedar Savings  Harbor Bank       2  1,500.00  1,195.00    79.66%

Smallest tested shock that brings down Harbor Bank (in steps of 1%):
42%, at which it fails by contagion in round 3
