1 grower, 60 traits, 24 years. 100 trials of each planting, from seed 1.
Target: the library keeps 75% of traits in 90% of trials.
Losses are average numbers of traits.
A trait is at risk if the library still has it at the end, but in at most 3 plants.
Stored seed lasts 12 years, and the library keeps a trait while its reserve has it.

Selfing 10%, plan alone with reserve 1% every year renewed every 14 years
             lost by a grower    lost by the library   traits     trials
plants    yr 10  yr 20  yr 24    yr 10  yr 20  yr 24  at risk  on target
    40    15.83  25.68  27.67     0.51  20.04  20.04    12.33         10  missed
    80     7.20  15.26  17.18     0.00  10.83  10.83    10.18         93  met
   100     4.98  11.86  13.57     0.00   8.14   8.14     9.03        100  met
   120     3.67   9.86  11.64     0.00   6.27   6.27     8.04        100  met
   140     2.43   7.24   8.66     0.00   4.19   4.19     7.47        100  met
   200     0.92   4.42   5.61     0.00   1.98   1.98     5.73        100  met

Selfing 10%, plan alone
             lost by a grower    lost by the library   traits     trials
plants    yr 10  yr 20  yr 24    yr 10  yr 20  yr 24  at risk  on target
    40    17.76  27.48  30.15    17.76  27.48  30.15     3.46          0  missed
    80     8.63  16.70  19.10     8.63  16.70  19.10     3.17         14  missed
   100     6.19  13.34  15.67     6.19  13.34  15.67     2.80         46  missed
   120     4.73  10.69  12.97     4.73  10.69  12.97     2.16         80  missed
   140     3.14   8.21  10.10     3.14   8.21  10.10     2.46         97  met
   200     1.28   5.26   6.75     1.28   5.26   6.75     1.97        100  met

Recommendation: the smallest tested planting that met the target
selfing  plan                                                     each grower should save seed from
    10%  alone with reserve 1% every year renewed every 14 years  80 plants (counting only growing plants, it takes 120) (the reserve was too old to sow in year 13)
    10%  alone                                                    140 plants
