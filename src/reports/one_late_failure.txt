3 records: 1 failed, 0 found dead, 2 still running

Model          Shape  Scale  Median life  Mean life  Log-likelihood
Constant risk      1   2100         1456       2100           -8.65

No Weibull fit: no part was seen working beyond an age by which another had failed.
Constant risk is used instead.

Share of parts surviving
 Age  Observed  Constant risk
1000      0.0%          62.1%

Fit check: too few failures to judge, which takes 15.
The widest gap is at age 1000: 0.0% observed, 62.1% fitted.

For a recommendation, give --planned and --emergency.
