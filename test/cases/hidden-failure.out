Shock: 5% off the cash of C
Asset price: 10 before, 10 after the shock, 10 at equilibrium
Failures: 7 of 8 (2 direct, 5 by contagion)
Harbor fails, but rounding hides that in these figures.

Failures by round
Round  Institution  Cause      Asset price
    1  C            direct       10.000000
    1  E            direct       10.000000
    2  A            contagion    10.000000
    2  F            contagion    10.000000
    3  B            contagion    10.000000
    3  G            contagion    10.000000
    4  D            contagion    10.000000

Shortfalls
Institution              Owes            Pays       Shortfall     Credit loss  Units sold
Harbor                   0.01            0.01            0.00            0.01           0
A            1,000,000,000.02  500,000,000.01  500,000,000.01  500,000,000.01           0
B            1,000,000,000.00  500,000,000.00  500,000,000.00  500,000,000.00           0
C                      100.01           95.00            5.01            0.01           0
D                1,000,000.01    1,000,000.00            0.01            0.01           0
E                        0.02            0.00            0.02            0.00           0
F                        0.02            0.00            0.02            0.02           0
G                        0.01            0.00            0.01            0.01           0

Capital and funding
Institution  Capital before    Capital after           Due now  Must borrow
Harbor                 0.01             0.00              0.01         0.00
A                      0.00  -500,000,000.01  1,000,000,000.02            -
B                      0.00  -500,000,000.00  1,000,000,000.00            -
C                      0.00            -5.01            100.01            -
D                      0.00            -0.01      1,000,000.01            -
E                     -0.02            -0.02              0.02            -
F                      0.00            -0.02              0.02            -
G                      0.00            -0.01              0.01            -

Payments by failed institutions (all others pay in full)
Debtor  Creditor   Rank              Owed            Paid  Recovery
A       Harbor        1              0.02            0.01    50.00%
A       B             1  1,000,000,000.00  500,000,000.00    50.00%
B       A             1  1,000,000,000.00  500,000,000.00    50.00%
C       (outside)     1            100.00           95.00    95.00%
C       A             2              0.01            0.00     0.00%
D       (outside)     1      1,000,000.00      999,999.99    99.99%
D       A             1              0.01            0.00    99.99%
E       F             1              0.02            0.00     0.00%
F       C             1              0.01            0.00     0.00%
F       G             1              0.01            0.00     0.00%
G       D             1              0.01            0.00     0.00%

Smallest tested shock that brings down Harbor (in steps of 1%):
0%, at which it fails by contagion in round 6
