5 records: 3 failed, 0 found dead, 1 still running, 1 removed

Model          Shape  Scale  Median life  Mean life  Log-likelihood
Constant risk      1   1349        935.1       1349          -24.62
Weibull        106.8   1004         1001        999          -11.44

Risk rises with age, so the Weibull model is used.
The evidence for a change is 26.36, and over 3.84 is taken as real.

Share of parts surviving
 Age  Observed  Constant risk  Weibull
 985     66.7%          48.2%    88.2%
1000     33.3%          47.6%    53.3%
1012      0.0%          47.2%    10.6%

Fit check: too few failures to judge, which takes 15.
The widest gap is just before age 1012: 33.3% observed, 10.6% fitted.

For a recommendation, give --planned and --emergency.
