7 records: 5 failed, 0 found dead, 2 still running

Model          Shape  Scale  Median life  Mean life  Log-likelihood
Constant risk      1   1200        831.8       1200          -40.45
Weibull        4.385   1114         1025       1015          -35.18

Risk rises with age, so the Weibull model is used.
The evidence for a change is 10.53, and over 3.84 is taken as real.

Share of parts surviving
 Age  Observed  Constant risk  Weibull
 600     83.3%          60.7%    93.6%
 850     62.5%          49.2%    73.7%
1000     41.7%          43.5%    53.7%
1150     20.8%          38.4%    31.7%
1400      0.0%          31.1%     6.6%

Fit check: too few failures to judge, which takes 15.
The widest gap is just before age 1400: 20.8% observed, 6.6% fitted.

For a recommendation, give --planned and --emergency.
