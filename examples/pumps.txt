40 records: 14 failed, 6 found dead, 20 still running

Model          Shape  Scale  Median life  Mean life  Log-likelihood
Constant risk      1  10880         7540      10880         -160.29
Weibull        2.739   8081         7068       7190         -149.46

Risk rises with age, so the Weibull model is used.
The evidence for a change is 21.66, and over 3.84 is taken as real.

Share of parts surviving
  Age  Observed  Constant risk  Weibull
 3080     87.8%          75.3%    93.1%
 3420     83.2%          73.0%    90.9%
 4130     78.8%          68.4%    85.3%
 5510     69.4%          60.3%    70.4%
 6000     69.4%          57.6%    64.2%
 6180     58.5%          56.7%    61.9%
 7110     46.4%          52.0%    49.4%
 8040     31.4%          47.8%    37.3%
 9130     20.6%          43.2%    24.7%
12000      0.0%          33.2%     5.2%

Fit check: passed. The records differ from the model no more than luck would explain.
The widest gap is at age 3100: 83.2% observed, 93.0% fitted.

Recommendation: replace at age 3620.
That costs 0.5294 per unit of age, against 1.043 for running to failure.
It saves 49.3%, and 10.5% of parts will still fail first.
