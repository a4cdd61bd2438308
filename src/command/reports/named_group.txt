2 growers, 67 traits, 10 years. 100 trials of each planting, from seed 1.
Target: every grower keeps 50% of traits in 80% of trials.
Must keep: flavor
Losses are average numbers of traits.
A trait is at risk if a grower still has it at the end, but in at most 3 plants.

Selfing 10%, plan alone
        lost by a grower  lost by the library   traits     trials
plants             yr 10                yr 10  at risk  on target
     5              3.67                 2.72     0.53          0  missed
    20              1.92                 1.13     0.64         11  missed
    60              0.84                 0.62     0.24         90  met

Recommendation: the smallest tested planting that met the target
selfing  plan   each grower should save seed from
    10%  alone  60 plants
