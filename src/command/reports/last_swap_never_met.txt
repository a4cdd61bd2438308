6 growers, 60 traits, 21 years. 200 trials of each planting, from seed 1.
Target: every grower keeps 75% of traits in 90% of trials.
Losses are average numbers of traits.
A trait is at risk if a grower still has it at the end, but in at most 3 plants.

Selfing 10%, plan pool 50% every 10 years
             lost by a grower    lost by the library   traits     trials
plants    yr 10  yr 20  yr 21    yr 10  yr 20  yr 21  at risk  on target
    30     7.76  11.54  14.19     1.72   6.25   6.71    11.26         51  missed
    60     1.86   4.13   5.94     0.09   1.23   1.46     8.27        200  met

Selfing 10%, plan pool 50% every 2 years
             lost by a grower    lost by the library   traits     trials
plants    yr 10  yr 20  yr 21    yr 10  yr 20  yr 21  at risk  on target
    30     6.88  10.80  13.19     1.85   6.46   6.92    10.96         90  missed
    60     1.47   3.62   5.26     0.06   1.33   1.51     7.99        200  met

Selfing 10%, plan pool 50% every 21 years
             lost by a grower    lost by the library   traits     trials
plants    yr 10  yr 20  yr 21    yr 10  yr 20  yr 21  at risk  on target
    30    22.47  32.23  12.17     1.82   6.17   6.57    15.35        119  missed
    60    12.21  20.75   4.47     0.10   1.26   1.39    10.50        200  met

Recommendation: the smallest tested planting that met the target
selfing  plan                     each grower should save seed from
    10%  pool 50% every 10 years  60 plants (in year 19, before the last swap, it takes more than was tested)
    10%  pool 50% every 2 years   60 plants
    10%  pool 50% every 21 years  60 plants (in year 20, before the last swap, it takes more than was tested)
