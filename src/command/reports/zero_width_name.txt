2 growers, 2 traits, 5 years. 10 trials of each planting, from seed 1.
Target: every grower keeps 100% of traits in 100% of trials.
Losses are average numbers of traits.
A trait is at risk if a grower still has it at the end, but in at most 3 plants.

Selfing 10%, plan alone
        lost by a grower  lost by the library   traits     trials
plants              yr 5                 yr 5  at risk  on target
     3              0.00                 0.00     2.00         10  met

lost by a grower  start  3 plants
red                100%      0.0%
​                   100%      0.0%

Recommendation: the smallest tested planting that met the target
selfing  plan   each grower should save seed from
    10%  alone  3 plants
