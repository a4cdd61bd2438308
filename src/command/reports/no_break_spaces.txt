2 growers, 11 traits, 30 years. 50 trials of each planting, from seed 1.
Target: the library keeps 80% of traits in 90% of trials.
Losses are average numbers of traits.
A trait is at risk if the library still has it at the end, but in at most 3 plants.

Selfing 10%, plan ring 50% every 30 years
             lost by a grower    lost by the library   traits     trials
plants    yr 10  yr 20  yr 30    yr 10  yr 20  yr 30  at risk  on target
     4     5.42   6.52   4.81     2.74   4.10   4.56     1.76          2  missed
    40     0.16   0.86   0.40     0.00   0.10   0.32     0.22         50  met

lost by the library  start  4 plants  40 plants
pod colors             30%     45.6%       3.2%
Pod colors            100%      0.0%       0.0%

Recommendation: the smallest tested planting that met the target
selfing  plan                     each grower should save seed from
    10%  ring 50% every 30 years  40 plants
