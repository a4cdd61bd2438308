2 growers, 12 traits, 10 years. 100 trials of each planting, from seed 1.
Target: the library keeps 75% of traits in 70% of trials.
Must keep: mildew resistance
Losses are average numbers of traits.
A trait is at risk if the library still has it at the end, but in at most 3 plants.

Selfing 10%, plan alone
        lost by a grower  lost by the library   traits     trials
plants             yr 10                yr 10  at risk  on target
     5              7.80                 5.23     2.00          3  missed
    10              5.75                 2.98     1.71         25  missed
    20              3.21                 1.14     1.09         41  missed
    80              0.30                 0.09     0.13         91  met

lost by the library  start  5 plants  10 plants  20 plants  80 plants
early ripening         40%     10.0%       2.0%       0.0%       0.0%
mildew resistance       5%     77.0%      73.0%      59.0%       9.0%
unseen genes           20%     43.6%      22.3%       5.5%       0.0%

Recommendation: the smallest tested planting that met the target
selfing  plan   each grower should save seed from
    10%  alone  80 plants
