2 growers, 10 traits, 6 years. 5 trials of each planting, from seed 1.
Target: every grower keeps 80% of traits in 80% of trials.
Losses are average numbers of traits.
A trait is at risk if a grower still has it at the end, but in at most 3 plants.

Selfing 50%, plan ring 50% every 6 years
        lost by a grower  lost by the library   traits     trials
plants              yr 6                 yr 6  at risk  on target
     6              3.40                 2.80     4.00          1  missed
     7              2.40                 1.60     5.20          3  missed
     8              1.70                 1.20     4.80          3  missed
     9              0.70                 0.40     4.70          5  met
    10              1.20                 0.80     4.00          4  met
    11              1.10                 0.40     1.90          3  missed
    12              0.30                 0.00     3.10          5  met
    20              0.30                 0.00     1.00          5  met

Recommendation: the smallest tested planting that met the target
selfing  plan                    each grower should save seed from
    50%  ring 50% every 6 years  9 plants (but a larger planting missed) (in year 5, before the last swap, it takes 12)
