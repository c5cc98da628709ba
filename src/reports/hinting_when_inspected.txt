8 records: 2 failed, 2 found dead, 4 still running

Model          Shape  Scale  Median life  Mean life  Log-likelihood
Constant risk      1   9421         6530       9421          -25.00
Weibull        1.576   7982         6326       7167          -24.63

The records don't show that risk changes with age, so constant risk is used.
The evidence for a change is 0.74, and over 3.84 is taken as real.

Share of parts surviving
 Age  Observed  Constant risk  Weibull
2500     71.4%          76.7%    85.2%
5200     71.4%          57.6%    60.1%
6000     53.6%          52.9%    52.8%
6100     35.7%          52.3%    52.0%
9000     35.7%          38.5%    29.9%

Fit check: too few failures to judge, which takes 15.
The widest gap is just before age 2500: 100.0% observed, 76.7% fitted.

For a recommendation, give --planned and --emergency.
