2 growers, 12 traits, 10 years. 100 trials of each planting, from seed 1.
Target: every grower keeps 75% of traits in 70% of trials.
Must keep: mildew resistance
Losses are average numbers of traits.
A trait is at risk if a grower still has it at the end, but in at most 3 plants.

Selfing 10%, plan alone
        lost by a grower  lost by the library   traits     trials
plants             yr 10                yr 10  at risk  on target
    10              5.75                 2.98     1.71          0  missed
    20              3.21                 1.14     1.73          4  missed
    40              1.20                 0.26     0.98         23  missed
   160              0.12                 0.01     0.12         78  met

Recommendation: the smallest tested planting that met the target
selfing  plan   each grower should save seed from
    10%  alone  160 plants
