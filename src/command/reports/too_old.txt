1 grower, 1 trait, 4 years. 500,000 trials of each planting, from seed 1.
Target: every grower keeps 0% of traits in 90% of trials.
Losses are average numbers of traits.
A trait is at risk if a grower still has it at the end, but in at most 1 plant.
Stored seed lasts 3 years, and the library keeps a trait while its reserve has it.

Selfing 0%, plan alone with reserve 100% every year
        lost by a grower  lost by the library   traits     trials
plants              yr 4                 yr 4  at risk  on target
     1              0.16                 0.16     0.84    500,000  met

Selfing 0%, plan alone with reserve 100% every 2 years
        lost by a grower  lost by the library   traits     trials
plants              yr 4                 yr 4  at risk  on target
     1              0.18                 0.18     0.82    500,000  met

Selfing 0%, plan alone with reserve 100% every year renewed every 3 years
        lost by a grower  lost by the library   traits     trials
plants              yr 4                 yr 4  at risk  on target
     1              0.16                 0.12     0.84    500,000  met

Recommendation: the smallest tested planting that met the target
selfing  plan                                                      each grower should save seed from
     0%  alone with reserve 100% every year                        1 plant (the reserve was too old to sow in year 4)
     0%  alone with reserve 100% every 2 years                     1 plant (the reserve was too old to sow in year 4)
     0%  alone with reserve 100% every year renewed every 3 years  1 plant
