2 growers, 1 trait, 1,200 years. 10 trials of each planting, from seed 1.
Target: every grower keeps 75% of traits in 90% of trials.
Losses are average numbers of traits.
A trait is at risk if a grower still has it at the end, but in at most 3 plants.
Stored seed lasts 1,000 years, and the library keeps a trait while its reserve has it.

Selfing 50%, plan alone with reserve 100% every year renewed every 1000 years
                                 lost by a grower                        lost by the library   traits     trials
plants    yr 240  yr 480  yr 720  yr 960  yr 1200    yr 240  yr 480  yr 720  yr 960  yr 1200  at risk  on target
     2      0.00    0.00    0.00    0.00     0.00      0.00    0.00    0.00    0.00     0.00     1.00         10  met

Selfing 50%, plan alone with reserve 12.5% every year renewed every 1001 years
                                 lost by a grower                        lost by the library   traits     trials
plants    yr 240  yr 480  yr 720  yr 960  yr 1200    yr 240  yr 480  yr 720  yr 960  yr 1200  at risk  on target
     2      0.00    0.00    0.00    0.00     0.00      0.00    0.00    0.00    0.00     0.00     1.00         10  met

Selfing 50%, plan ring 10% every 5 years with reserve 50% every 1200 years renewed every 5000 years
                                 lost by a grower                        lost by the library   traits     trials
plants    yr 240  yr 480  yr 720  yr 960  yr 1200    yr 240  yr 480  yr 720  yr 960  yr 1200  at risk  on target
     2      0.00    0.00    0.00    0.00     0.00      0.00    0.00    0.00    0.00     0.00     1.00         10  met

Recommendation: the smallest tested planting that met the target
selfing  plan                                                                               each grower should save seed from
    50%  alone with reserve 100% every year renewed every 1000 years                        2 plants
    50%  alone with reserve 12.5% every year renewed every 1001 years                       2 plants (the reserve was too old to sow in year 1,001)
    50%  ring 10% every 5 years with reserve 50% every 1200 years renewed every 5000 years  2 plants (the reserve was too old to sow in year 1,200)
