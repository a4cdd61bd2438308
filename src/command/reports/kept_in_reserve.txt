1 grower, 1 trait, 4 years. 500,000 trials of each planting, from seed 1.
Target: the library keeps 0% of traits in 90% of trials.
Losses are average numbers of traits.
A trait is at risk if the library still has it at the end, but in at most 1 plant.
Stored seed lasts 5 years, and the library keeps a trait while its reserve has it.

Selfing 0%, plan alone
        lost by a grower  lost by the library   traits     trials
plants              yr 4                 yr 4  at risk  on target
     1              0.19                 0.19     0.81    500,000  met

Selfing 0%, plan alone with reserve 100% every year
        lost by a grower  lost by the library   traits     trials
plants              yr 4                 yr 4  at risk  on target
     1              0.12                 0.04     0.96    500,000  met

Selfing 0%, plan alone with reserve 100% every year renewed every 2 years
        lost by a grower  lost by the library   traits     trials
plants              yr 4                 yr 4  at risk  on target
     1              0.16                 0.16     0.84    500,000  met

Recommendation: the smallest tested planting that met the target
selfing  plan                                                      each grower should save seed from
     0%  alone                                                     1 plant
     0%  alone with reserve 100% every year                        1 plant
     0%  alone with reserve 100% every year renewed every 2 years  1 plant
