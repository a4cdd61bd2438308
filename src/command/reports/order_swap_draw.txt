6 growers, 60 traits, 30 years. 200 trials of each planting, from seed 1.
Target: every grower keeps 75% of traits in 90% of trials.
Losses are average numbers of traits.
A trait is at risk if a grower still has it at the end, but in at most 3 plants.
Stored seed lasts 1 year, and the library keeps a trait while its reserve has it.

Selfing 10%, plan alone with reserve 0% every year
             lost by a grower    lost by the library   traits     trials
plants    yr 10  yr 20  yr 30    yr 10  yr 20  yr 30  at risk  on target
    30    22.47  32.23  37.66     1.82   6.17   9.71     2.43          0  missed
    60    12.21  20.75  26.84     0.10   1.26   3.28     2.79          0  missed
    75     9.39  17.30  23.00     0.03   0.51   1.80     2.73          0  missed
    90     7.45  14.81  20.11     0.01   0.28   1.14     2.57          0  missed
   120     4.56  10.83  15.93     0.00   0.06   0.47     2.32          1  missed

Selfing 10%, plan pool 50% every 10 years with reserve 0% every 10 years renewed every year
             lost by a grower    lost by the library   traits     trials
plants    yr 10  yr 20  yr 30    yr 10  yr 20  yr 30  at risk  on target
    30     7.76  11.54  14.59     1.72   6.25  10.28    12.41         58  missed
    60     1.86   4.13   6.42     0.09   1.23   3.39     8.71        199  met
    75     0.90   2.44   4.22     0.01   0.53   1.86     7.46        200  met
    90     0.45   1.52   2.82     0.01   0.28   1.14     6.31        200  met
   120     0.12   0.52   1.29     0.00   0.04   0.39     4.40        200  met

Selfing 10%, plan pool 50% every 10 years with reserve 0% every 13 years
             lost by a grower    lost by the library   traits     trials
plants    yr 10  yr 20  yr 30    yr 10  yr 20  yr 30  at risk  on target
    30     7.76  11.54  14.59     1.72   6.25  10.28    12.41         58  missed
    60     1.86   4.13   6.42     0.09   1.23   3.39     8.71        199  met
    75     0.90   2.44   4.22     0.01   0.53   1.86     7.46        200  met
    90     0.45   1.52   2.82     0.01   0.28   1.14     6.31        200  met
   120     0.12   0.52   1.29     0.00   0.04   0.39     4.40        200  met

Selfing 10%, plan pool 50% every 10 years with reserve 0% every 21 years renewed every year
             lost by a grower    lost by the library   traits     trials
plants    yr 10  yr 20  yr 30    yr 10  yr 20  yr 30  at risk  on target
    30     7.76  11.54  14.59     1.72   6.25  10.28    12.41         58  missed
    60     1.86   4.13   6.42     0.09   1.23   3.39     8.71        199  met
    75     0.90   2.44   4.22     0.01   0.53   1.86     7.46        200  met
    90     0.45   1.52   2.82     0.01   0.28   1.14     6.31        200  met
   120     0.12   0.52   1.29     0.00   0.04   0.39     4.40        200  met

Recommendation: the smallest tested planting that met the target
selfing  plan                                                                       each grower should save seed from
    10%  alone with reserve 0% every year                                           no tested planting met the target (the reserve was too old to sow in year 2)
    10%  pool 50% every 10 years with reserve 0% every 10 years renewed every year  60 plants (in year 29, before the last swap, it takes 120)
    10%  pool 50% every 10 years with reserve 0% every 13 years                     60 plants (in year 29, before the last swap, it takes 120) (in year 25, before the last draw, it takes 75) (the reserve was too old to sow in year 13)
    10%  pool 50% every 10 years with reserve 0% every 21 years renewed every year  60 plants (in year 29, before the last swap, it takes 120)
