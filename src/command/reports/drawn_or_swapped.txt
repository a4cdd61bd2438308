2 growers, 1 trait, 3 years. 500,000 trials of each planting, from seed 1.
Target: the library keeps 0% of traits in 90% of trials.
Losses are average numbers of traits.
A trait is at risk if the library still has it at the end, but in at most 1 plant.
Stored seed lasts 3 years, and the library keeps a trait while its reserve has it.

Selfing 0%, plan ring 100% every year with reserve 50% every year
        lost by a grower  lost by the library   traits     trials
plants              yr 3                 yr 3  at risk  on target
     1              0.17                 0.06     0.22    500,000  met

Recommendation: the smallest tested planting that met the target
selfing  plan                                              each grower should save seed from
     0%  ring 100% every year with reserve 50% every year  1 plant
