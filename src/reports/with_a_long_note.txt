3 records: 2 failed, 0 found dead, 1 still running

Model          Shape  Scale  Median life  Mean life  Log-likelihood
Constant risk      1    350        242.6        350          -13.72
Weibull         1.37    330        252.5      301.8          -13.60

The records don't show that risk changes with age, so constant risk is used.
The evidence for a change is 0.24, and over 3.84 is taken as real.

Share of parts surviving
Age  Observed  Constant risk  Weibull
100     66.7%          75.1%    82.3%
200     33.3%          56.5%    60.4%
400     33.3%          31.9%    27.2%

Fit check: too few failures to judge, which takes 15.
The widest gap is just before age 100: 100.0% observed, 75.1% fitted.

For a recommendation, give --planned and --emergency.
