50 records: 0 failed, 50 found dead, 0 still running

Model          Shape  Scale  Median life  Mean life  Log-likelihood
Constant risk      1  949.1        657.9      949.1         -162.54

No Weibull fit: no part was seen working beyond an age by which another had failed.
Constant risk is used instead.

Share of parts surviving
 Age  Observed  Constant risk
 900    100.0%          38.7%
1000      0.0%          34.9%

Fit check: POOR. The records differ from the model more than luck would explain.
The widest gap is at age 900: 100.0% observed, 38.7% fitted.

For a recommendation, give --planned and --emergency.
