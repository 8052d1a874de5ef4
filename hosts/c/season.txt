Of 153 days at 17:00, how many were clear, and how many were 26 C or warmer:
pump hours       clear   warm  mean C    kWh     EUR  rinses   tap L     EUR
0-24               151    113    27.7   2482  345.08       7   39120   70.42
10-18              141    109    27.4    797  131.30       7   37365   67.26
0-8                143     40    23.7    852   76.70       7   26550   47.79
14-18              132     86    25.9    397   52.75       7   33000   59.40
4-8,14-18          142     86    25.9    823   91.08       7   32850   59.13
14-15                6     50    24.4    100   13.21       7   27735   49.92
10-18@70           132    109    27.3    286   47.12       7   37395   67.31
0-7@50,10-18@70    141    108    27.3    411   58.37       7   37200   66.96
