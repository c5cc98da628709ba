3 records: 2 failed, 0 found dead, 1 still running

Model          Shape  Scale  Median life  Mean life  Log-likelihood
Constant risk      1   3700         2565       3700          -18.43
Weibull        1.392   3477         2672       3172          -18.31

The records don't show that risk changes with age, so constant risk is used.
The evidence for a change is 0.25, and over 3.84 is taken as real.

Share of parts surviving
 Age  Observed  Constant risk  Weibull
 900     66.7%          78.4%    85.9%
2500     33.3%          50.9%    53.2%
4000     33.3%          33.9%    29.7%

Fit check: too few failures to judge, which takes 15.
The widest gap is just before age 900: 100.0% observed, 78.4% fitted.

For a recommendation, give --planned and --emergency.
