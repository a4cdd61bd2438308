6 growers, 64 traits, 32 years. 200 trials of each planting, from seed 1.
Target: every grower keeps 75% of traits in 90% of trials.
Losses are average numbers of traits.
A trait is at risk if a grower still has it at the end, but in at most 3 plants.
Stored seed lasts 2 years, and the library keeps a trait while its reserve has it.

Selfing 10%, plan alone with reserve 50% every year renewed every 10 years
                    lost by a grower           lost by the library   traits     trials
plants    yr 10  yr 20  yr 30  yr 32    yr 10  yr 20  yr 30  yr 32  at risk  on target
    10    39.85  41.98  43.42  32.27    11.29  19.32  25.05  25.76    16.25          0  missed
    15    33.34  35.93  37.51  25.58     6.58  13.84  19.14  19.72    15.77          0  missed
    25    24.60  27.31  29.10  17.39     2.81   7.86  12.06  12.65    13.30         27  missed
    40    17.09  19.47  21.17  10.78     0.68   3.31   6.49   6.86    10.98        175  missed
    80     8.01   9.95  11.43   4.01     0.08   0.52   1.80   2.00     7.08        200  met
   200     1.15   1.79   2.39   0.28     0.00   0.01   0.06   0.06     1.25        200  met

Selfing 10%, plan alone with reserve 50% every 2 years renewed every 30 years
                    lost by a grower           lost by the library   traits     trials
plants    yr 10  yr 20  yr 30  yr 32    yr 10  yr 20  yr 30  yr 32  at risk  on target
    10    39.97  48.16  51.58  35.13    10.97  18.64  23.54  24.00    18.20          0  missed
    15    33.65  43.47  48.01  27.90     6.46  13.21  18.05  18.67    19.97          0  missed
    25    25.00  36.06  41.95  19.24     2.67   7.92  12.22  12.60    18.25          4  missed
    40    17.20  28.20  34.89  12.86     0.73   3.83   7.16   7.58    14.66        118  missed
    80     8.25  16.81  23.05   5.00     0.07   0.52   1.72   1.88     9.81        200  met
   200     1.18   5.49   9.71   0.47     0.00   0.01   0.12   0.12     2.31        200  met

Selfing 10%, plan alone with reserve 50% every year renewed every 2 years
                    lost by a grower           lost by the library   traits     trials
plants    yr 10  yr 20  yr 30  yr 32    yr 10  yr 20  yr 30  yr 32  at risk  on target
    10    19.98  24.67  28.53  29.29     8.33  15.62  21.25  22.25    18.03          0  missed
    15    13.88  17.76  21.00  21.72     4.13   9.98  14.37  15.32    17.48          1  missed
    25     7.38  10.60  13.48  13.91     1.25   4.78   8.18   8.86    14.56        108  missed
    40     3.20   5.50   7.74   8.21     0.27   1.70   3.86   4.30    11.56        200  met
    80     0.45   1.03   1.91   2.07     0.01   0.14   0.52   0.60     6.73        200  met
   200     0.01   0.04   0.10   0.11     0.00   0.01   0.01   0.01     0.74        200  met

Selfing 10%, plan alone with reserve 50% every year
                    lost by a grower           lost by the library   traits     trials
plants    yr 10  yr 20  yr 30  yr 32    yr 10  yr 20  yr 30  yr 32  at risk  on target
    10    39.85  48.19  51.62  52.06    11.29  18.86  23.78  24.46     1.36          0  missed
    15    33.34  43.41  48.05  48.68     6.58  13.68  18.57  19.43     1.85          0  missed
    25    24.60  35.72  41.69  42.56     2.81   8.04  11.94  12.64     2.30          0  missed
    40    17.09  27.98  34.79  35.82     0.68   3.68   7.08   7.70     2.70          0  missed
    80     8.01  16.62  22.96  24.00     0.08   0.58   1.82   2.12     2.72          0  missed
   200     1.15   5.51   9.62  10.37     0.00   0.02   0.06   0.07     2.00        181  met

Recommendation: the smallest tested planting that met the target
selfing  plan                                                         each grower should save seed from
    10%  alone with reserve 50% every year renewed every 10 years     80 plants (in year 30, before draws start again, it takes 200) (the reserve was too old to sow in year 3)
    10%  alone with reserve 50% every 2 years renewed every 30 years  80 plants (in year 31, before the last draw, it takes 200) (the reserve was too old to sow in year 4)
    10%  alone with reserve 50% every year renewed every 2 years      40 plants
    10%  alone with reserve 50% every year                            200 plants (the reserve was too old to sow in year 3)
