Of 153 days at 17:00, how many were clear, and how many were 26 C or warmer:
pump hours       clear   warm  mean C    kWh     EUR  rinses   tap L     EUR   net L     EUR
0-24               151    113    27.7   2482  345.09       7   39465   71.04   40393   72.71
10-18              141    108    27.4    797  131.30       7   38100   68.58   39061   70.31
0-8                143     39    23.7    852   76.70       7   26445   47.60   27954   50.32
14-18              132     86    25.9    398   52.76       7   33630   60.53   34430   61.97
4-8,14-18          142     87    25.9    823   91.08       7   33585   60.45   34440   61.99
14-15                6     50    24.4    100   13.22       7   28260   50.87   29764   53.58
10-18@70           132    108    27.3    286   47.13       7   38085   68.55   38891   70.00
0-7@50,10-18@70    141    107    27.3    411   58.38       7   37935   68.28   38881   69.99
