6 growers, 64 traits, 34 years. 200 trials of each planting, from seed 1.
Target: every grower keeps 75% of traits in 90% of trials.
Losses are average numbers of traits.
A trait is at risk if a grower still has it at the end, but in at most 3 plants.
Stored seed lasts 4 years, and the library keeps a trait while its reserve has it.

Selfing 10%, plan alone with reserve 50% every 2 years renewed every 30 years
                    lost by a grower           lost by the library   traits     trials
plants    yr 10  yr 20  yr 30  yr 34    yr 10  yr 20  yr 30  yr 34  at risk  on target
    10    37.07  47.30  51.15  31.92     9.30  18.01  23.17  23.70    18.80          0  missed
    15    30.39  42.34  47.51  25.66     5.10  12.80  18.02  18.71    18.01          0  missed
    25    21.81  34.59  41.20  17.30     1.83   6.84  11.33  11.82    15.28         24  missed
    40    14.39  26.53  33.78  11.12     0.43   3.06   6.38   6.87    11.80        172  missed
    80     6.18  15.50  22.14   4.04     0.04   0.53   1.65   1.86     7.61        200  met
   200     0.66   4.66   8.98   0.30     0.00   0.01   0.09   0.10     1.36        200  met

Selfing 10%, plan pool 10% every 8 years with reserve 50% every 2 years renewed every 30 years
                    lost by a grower           lost by the library   traits     trials
plants    yr 10  yr 20  yr 30  yr 34    yr 10  yr 20  yr 30  yr 34  at risk  on target
    10    34.93  44.43  48.00  31.82     9.34  18.30  23.82  24.42    17.89          0  missed
    15    28.01  38.63  43.39  25.18     5.29  12.69  18.04  18.77    17.21          0  missed
    25    19.48  30.53  36.11  17.67     1.75   7.24  11.94  12.54    14.31         17  missed
    40    12.53  22.24  28.03  11.06     0.45   3.33   6.49   6.96    11.24        181  met
    80     4.81  11.89  16.51   4.08     0.03   0.48   1.70   1.88     7.37        200  met
   200     0.35   2.64   5.23   0.28     0.00   0.01   0.04   0.06     1.23        200  met

Selfing 10%, plan pool 10% every 17 years with reserve 50% every 2 years renewed every 30 years
                    lost by a grower           lost by the library   traits     trials
plants    yr 10  yr 20  yr 30  yr 34    yr 10  yr 20  yr 30  yr 34  at risk  on target
    10    37.07  44.20  50.16  31.66     9.30  17.88  23.52  24.27    18.76          0  missed
    15    30.39  38.74  46.21  25.09     5.10  12.82  18.05  18.66    18.06          0  missed
    25    21.81  30.10  39.42  17.37     1.83   6.92  11.73  12.27    14.55         22  missed
    40    14.39  22.18  31.91  11.11     0.43   3.09   6.63   7.04    11.59        182  met
    80     6.18  11.83  20.02   3.93     0.04   0.47   1.65   1.86     7.35        200  met
   200     0.66   2.64   7.58   0.27     0.00   0.01   0.06   0.08     1.36        200  met

Selfing 10%, plan pool 50% every 33 years with reserve 0% every year renewed every 10 years
                    lost by a grower           lost by the library   traits     trials
plants    yr 10  yr 20  yr 30  yr 34    yr 10  yr 20  yr 30  yr 34  at risk  on target
    10    41.69  48.81  51.85  35.83    11.77  19.30  23.59  24.95    12.26          0  missed
    15    35.76  44.27  48.52  30.09     7.37  13.80  18.71  20.29    12.53          0  missed
    25    27.16  37.10  42.57  21.65     3.17   8.35  12.39  13.82    11.97          0  missed
    40    19.09  29.27  35.46  15.06     0.94   4.17   7.53   8.73    10.21         56  missed
    80     9.62  17.80  23.73   6.49     0.10   0.77   1.98   2.58     7.52        200  met
   200     1.66   6.10  10.28   0.71     0.00   0.03   0.09   0.11     2.21        200  met

Recommendation: the smallest tested planting that met the target
selfing  plan                                                                           each grower should save seed from
    10%  alone with reserve 50% every 2 years renewed every 30 years                    80 plants (in year 31, before draws start again, it takes 200) (the reserve was too old to sow in year 6)
    10%  pool 10% every 8 years with reserve 50% every 2 years renewed every 30 years   40 plants (in year 31, before the last swap, it takes 200) (in year 33, before the last draw, it takes 80) (the reserve was too old to sow in year 6)
    10%  pool 10% every 17 years with reserve 50% every 2 years renewed every 30 years  40 plants (in year 33, before the last swap, it takes 80) (in year 31, before draws start again, it takes 200) (the reserve was too old to sow in year 6)
    10%  pool 50% every 33 years with reserve 0% every year renewed every 10 years      80 plants (in year 32, before the last swap, it takes more than was tested) (in year 30, before draws start again, it takes 200) (the reserve was too old to sow in year 5)
