1,115 records: 115 failed, 0 found dead, 1,000 still running

Model           Shape  Scale  Median life  Mean life  Log-likelihood
Constant risk       1   3728         2584       3728        -1060.72
Weibull        0.6452  12720         7206      17520        -1047.35

Risk falls with age, so the Weibull model is used.
The evidence for a change is 26.74, and over 3.84 is taken as real.

Share of parts surviving
   Age  Observed  Constant risk  Weibull
  5.76     98.9%          99.8%    99.3%
 21.16     97.9%          99.4%    98.4%
    49     96.9%          98.7%    97.3%
 84.64     95.9%          97.8%    96.1%
134.56     94.8%          96.5%    94.8%
190.44     93.8%          95.0%    93.6%
262.44     92.7%          93.2%    92.1%
338.56     91.7%          91.3%    90.8%
  1006     66.8%          76.4%    82.3%
  1028      0.0%          75.9%    82.1%

Fit check: POOR. The records differ from the model more than luck would explain.
The widest gap is at age 1028: 0.0% observed, 82.1% fitted.

For a recommendation, give --planned and --emergency.
