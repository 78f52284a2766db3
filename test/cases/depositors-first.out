Shock: 12% off the asset's price, with a floor of 85
Asset price: 100 before, 88 after the shock, 85 at equilibrium
Failures: 7 of 12 (2 direct, 5 by contagion)
b0 survives.

Failures by round
Round  Institution  Cause      Asset price
    1  b3           direct       88.000000
    1  b10          direct       88.000000
    2  b1           contagion    85.066667
    2  b4           contagion    85.066667
    2  b7           contagion    85.066667
    2  b8           contagion    85.066667
    3  b6           contagion    85.000000

Shortfalls
Institution       Owes       Pays  Shortfall  Credit loss  Units sold
b0           28,233.00  28,233.00       0.00        93.30           0
b1           31,919.00  31,727.79     191.21       297.21         100
b2           23,367.00  23,367.00       0.00         0.00           0
b3           27,890.00  27,334.80     555.20       188.20         100
b4           37,853.00  37,654.52     198.48        76.48         100
b5           23,195.00  23,195.00       0.00       396.21           0
b6           25,658.00  25,643.91      14.09       132.09         100
b7           34,091.00  33,878.48     212.52       197.52         100
b8           35,302.00  35,010.93     291.07       431.07         100
b9           25,677.00  25,677.00       0.00        83.50           0
b10          35,939.00  35,067.08     871.92       438.92         100
b11          24,447.00  24,447.00       0.00         0.00           0

Capital and funding
Institution  Capital before  Capital after    Due now  Must borrow
b0                 6,000.00       4,406.70  10,900.00         0.00
b1                 1,606.00        -191.21   7,740.00            -
b2                 1,557.00          57.00  10,150.00         0.00
b3                 1,133.00        -555.20  11,248.00            -
b4                 1,378.00        -198.48   9,401.00            -
b5                 1,937.00          40.79  12,783.00         0.00
b6                 1,618.00         -14.09  11,112.00            -
b7                 1,485.00        -212.52  15,852.00            -
b8                 1,640.00        -291.07  10,622.00            -
b9                 1,594.00          10.50   7,558.00         0.00
b10                1,067.00        -871.92   8,108.00            -
b11                1,620.00         120.00   8,732.00         0.00

Payments by failed institutions (all others pay in full)
Debtor  Creditor   Rank       Owed       Paid  Recovery
b1      (outside)     1  24,179.00  24,179.00   100.00%
b1      b10           2   1,952.00   1,903.77    97.52%
b1      b8            2   2,618.00   2,553.32    97.52%
b1      b4            2     950.00     926.53    97.52%
b1      b0            2     622.00     606.63    97.52%
b1      b10           2   1,598.00   1,558.52    97.52%
b3      (outside)     1  16,642.00  16,642.00   100.00%
b3      b8            2   1,937.00   1,841.39    95.06%
b3      b1            2   2,945.00   2,799.63    95.06%
b3      b10           2   2,926.00   2,781.57    95.06%
b3      b10           2   1,618.00   1,538.13    95.06%
b3      b1            2   1,822.00   1,732.06    95.06%
b4      (outside)     1  28,452.00  28,452.00   100.00%
b4      b7            2   3,600.00   3,523.99    97.88%
b4      b10           2     400.00     391.55    97.88%
b4      b5            2     557.00     545.24    97.88%
b4      b0            2     889.00     870.23    97.88%
b4      b9            2   3,955.00   3,871.50    97.88%
b6      (outside)     1  14,546.00  14,546.00   100.00%
b6      b0            2   2,188.00   2,185.22    99.87%
b6      b4            2   1,670.00   1,667.88    99.87%
b6      b4            2     952.00     950.79    99.87%
b6      b0            2   2,794.00   2,790.45    99.87%
b6      b7            2   3,508.00   3,503.55    99.87%
b7      (outside)     1  18,239.00  18,239.00   100.00%
b7      b0            2   2,482.00   2,448.72    98.65%
b7      b6            2   2,850.00   2,811.79    98.65%
b7      b10           2   2,862.00   2,823.63    98.65%
b7      b1            2   3,952.00   3,899.01    98.65%
b7      b4            2   3,706.00   3,656.31    98.65%
b8      (outside)     1  24,680.00  24,680.00   100.00%
b8      b6            2   2,332.00   2,268.09    97.25%
b8      b10           2   2,924.00   2,843.87    97.25%
b8      b7            2     865.00     841.29    97.25%
b8      b7            2   3,407.00   3,313.64    97.25%
b8      b6            2   1,094.00   1,064.02    97.25%
b10     (outside)     1  27,831.00  27,831.00   100.00%
b10     b1            2      83.00      74.07    89.24%
b10     b3            2   1,750.00   1,561.80    89.24%
b10     b5            2   3,575.00   3,190.55    89.24%
b10     b0            2     182.00     162.42    89.24%
b10     b8            2   2,518.00   2,247.21    89.24%

Smallest tested shock that brings down b0 (in steps of 0.1%):
18.9%, at which it fails by contagion in round 3
