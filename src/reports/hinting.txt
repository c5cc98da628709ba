7 records: 3 failed, 0 found dead, 4 still running

Model          Shape  Scale  Median life  Mean life  Log-likelihood
Constant risk      1  12830         8895      12830          -31.38
Weibull        2.604   8760         7610       7781          -29.94

The records don't show that risk changes with age, so constant risk is used.
The evidence for a change is 2.88, and over 3.84 is taken as real.

Share of parts surviving
 Age  Observed  Constant risk  Weibull
3000     83.3%          79.2%    94.0%
5000     62.5%          67.7%    79.3%
9000      0.0%          49.6%    34.2%

Fit check: too few failures to judge, which takes 15.
The widest gap is at age 9000: 0.0% observed, 49.6% fitted.

For a recommendation, give --planned and --emergency.
