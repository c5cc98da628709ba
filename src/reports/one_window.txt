5 records: 0 failed, 3 found dead, 2 still running

Model          Shape  Scale  Median life  Mean life  Log-likelihood
Constant risk      1   1526         1058       1526          -11.18

No Weibull fit: no part was seen working beyond an age by which another had failed.
Constant risk is used instead.

Share of parts surviving
 Age  Observed  Constant risk
 900    100.0%          55.4%
1000      0.0%          51.9%

Fit check: too few failures to judge, which takes 15.
The widest gap is at age 1000: 0.0% observed, 51.9% fitted.

For a recommendation, give --planned and --emergency.
