5 records: 0 failed, 2 found dead, 3 still running

Model          Shape  Scale  Median life  Mean life  Log-likelihood
Constant risk      1   3212         2227       3212           -5.36

No Weibull fit: older parts were found dead no more often than younger ones.
Constant risk is used instead.

Share of parts surviving
 Age  Observed  Constant risk
 400     60.0%          88.3%
2600     60.0%          44.5%

Fit check: too few failures to judge, which takes 15.
The widest gap is at age 400: 60.0% observed, 88.3% fitted.

For a recommendation, give --planned and --emergency.
