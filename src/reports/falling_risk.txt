12 records: 7 failed, 0 found dead, 4 still running, 1 removed

Model           Shape  Scale  Median life  Mean life  Log-likelihood
Constant risk       1   3381         2343       3381          -63.88
Weibull        0.3842   3031         1168      11300          -56.94

Risk falls with age, so the Weibull model is used.
The evidence for a change is 13.88, and over 3.84 is taken as real.

Share of parts surviving
 Age  Observed  Constant risk  Weibull
   5     90.9%          99.9%    91.8%
  20     81.8%          99.4%    86.5%
  60     71.6%          98.2%    80.1%
 150     61.4%          95.7%    73.0%
 400     51.1%          88.8%    63.2%
1300     40.9%          68.1%    48.6%
4200     27.3%          28.9%    32.2%
9000     27.3%           7.0%    21.9%

Fit check: too few failures to judge, which takes 15.
The widest gap is at age 400: 51.1% observed, 63.2% fitted.

For a recommendation, give --planned and --emergency.
