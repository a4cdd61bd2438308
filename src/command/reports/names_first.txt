1 grower, 13 traits, 10 years. 100 trials of each planting, from seed 1.
Target: every grower keeps 0% of traits in 50% of trials.
Must keep: mildew resistance
Must keep: purple skin
Losses are average numbers of traits.
A trait is at risk if a grower still has it at the end, but in at most 3 plants.

Selfing 10%, plan alone
        lost by a grower  lost by the library   traits     trials
plants             yr 10                yr 10  at risk  on target
     5              8.58                 8.58     1.49          1  missed
    20              3.74                 3.74     1.85         24  missed
    80              0.45                 0.45     0.40         64  met

Recommendation: the smallest tested planting that met the target
selfing  plan   each grower should save seed from
    10%  alone  80 plants
