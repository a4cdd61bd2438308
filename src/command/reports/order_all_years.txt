6 growers, 60 traits, 34 years. 100 trials of each planting, from seed 1.
Target: every grower keeps 75% of traits in 90% of trials.
Losses are average numbers of traits.
A trait is at risk if a grower still has it at the end, but in at most 3 plants.
Stored seed lasts 4 years, and the library keeps a trait while its reserve has it.

Selfing 10%, plan pool 10% every 11 years with reserve 50% every 2 years renewed every 30 years
                    lost by a grower           lost by the library   traits     trials
plants    yr 10  yr 20  yr 30  yr 34    yr 10  yr 20  yr 30  yr 34  at risk  on target
    25    20.15  30.91  35.16  16.20     1.52   6.54  10.83  11.47    13.71          8  missed
    40    13.28  23.14  27.71  10.20     0.32   2.88   6.01   6.54    10.62         92  met
    60     8.27  16.71  21.02   5.82     0.06   0.89   2.63   2.95     8.44        100  met
    80     5.39  12.72  16.77   3.50     0.01   0.31   1.39   1.58     6.67        100  met
   120     2.36   8.13  11.27   1.21     0.00   0.02   0.29   0.36     4.00        100  met
   200     0.43   3.32   5.46   0.18     0.00   0.00   0.02   0.02     1.04        100  met

Selfing 10%, plan ring 1% every year with reserve 50% every 17 years renewed every 15 years
                    lost by a grower           lost by the library   traits     trials
plants    yr 10  yr 20  yr 30  yr 34    yr 10  yr 20  yr 30  yr 34  at risk  on target
    25    22.75  20.48  30.57  18.27     2.54   7.34  11.56  12.12    14.57          4  missed
    40    15.75  13.29  22.36  11.59     0.52   3.37   6.48   7.06    11.67         72  missed
    60    10.41   8.37  15.91   6.75     0.09   1.15   3.19   3.46     9.36        100  met
    80     6.94   5.45  12.07   4.05     0.00   0.40   1.36   1.52     7.85        100  met
   120     3.46   2.36   7.47   1.70     0.00   0.05   0.35   0.42     5.10        100  met
   200     0.84   0.44   2.98   0.28     0.00   0.00   0.03   0.05     1.58        100  met

Recommendation: the smallest tested planting that met the target
selfing  plan                                                                           each grower should save seed from
    10%  pool 10% every 11 years with reserve 50% every 2 years renewed every 30 years  40 plants (in year 32, before the last swap, it takes 60) (in year 33, before the last draw, it takes 60) (in year 31, before draws start again, it takes 200) (the reserve was too old to sow in year 6)
    10%  ring 1% every year with reserve 50% every 17 years renewed every 15 years      60 plants (in year 33, before the last draw, it takes 120)
