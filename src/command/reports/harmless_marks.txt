2 growers, 4 traits, 5 years. 50 trials of each planting, from seed 1.
Target: every grower keeps 50% of traits in 90% of trials.
Must keep: lot 1 280
Losses are average numbers of traits.
A trait is at risk if a grower still has it at the end, but in at most 3 plants.

Selfing 10%, plan alone
        lost by a grower  lost by the library   traits     trials
plants              yr 5                 yr 5  at risk  on target
     4              1.62                 0.72     1.34          4  missed
    40              0.00                 0.00     0.03         50  met
   160              0.00                 0.00     0.00         50  met
 1,280              0.00                 0.00     0.00         50  met

lost by a grower  start  4 plants  40 plants  160 plants  1,280 plants
lot 1 280           20%     63.0%       0.0%        0.0%          0.0%
pod colors          40%     33.0%       0.0%        0.0%          0.0%

Recommendation: the smallest tested planting that met the target
selfing  plan   each grower should save seed from
    10%  alone  40 plants
