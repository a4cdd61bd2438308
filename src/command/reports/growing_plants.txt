6 growers, 64 traits, 30 years. 200 trials of each planting, from seed 1.
Target: the library keeps 75% of traits in 90% of trials.
Must keep: mildew resistance
Losses are average numbers of traits.
A trait is at risk if the library still has it at the end, but in at most 3 plants.
Stored seed lasts 31 years, and the library keeps a trait while its reserve has it.

Selfing 10%, plan alone with reserve 25% every 20 years
             lost by a grower    lost by the library   traits     trials
plants    yr 10  yr 20  yr 30    yr 10  yr 20  yr 30  at risk  on target
    10    41.69  31.05  47.92     0.14   0.14   0.14    22.34        187  met
    20    30.74  19.51  39.82     0.01   0.01   0.01    13.96        199  met
    40    19.09   9.39  28.14     0.00   0.00   0.00     5.87        200  met
    80     9.62   2.88  16.99     0.00   0.00   0.00     1.27        200  met
   160     2.91   0.34   7.85     0.00   0.00   0.00     0.11        200  met

Selfing 10%, plan alone with reserve 0% every year
             lost by a grower    lost by the library   traits     trials
plants    yr 10  yr 20  yr 30    yr 10  yr 20  yr 30  at risk  on target
    10    41.69  48.81  51.85     0.14   0.14   0.14    25.77        187  met
    20    30.74  40.54  45.49     0.01   0.01   0.01    17.64        199  met
    40    19.09  29.27  35.46     0.00   0.00   0.00     9.29        200  met
    80     9.62  17.80  23.73     0.00   0.00   0.00     2.79        200  met
   160     2.91   8.54  13.16     0.00   0.00   0.00     0.34        200  met

Selfing 10%, plan alone with reserve 25% every year renewed every 31 years
             lost by a grower    lost by the library   traits     trials
plants    yr 10  yr 20  yr 30    yr 10  yr 20  yr 30  at risk  on target
    10    19.63  19.74  19.60     0.14   0.14   0.14    11.38        187  met
    20     9.85   9.72   9.83     0.01   0.01   0.01     2.35        199  met
    40     3.07   2.97   3.00     0.00   0.00   0.00     0.17        200  met
    80     0.36   0.39   0.36     0.00   0.00   0.00     0.00        200  met
   160     0.02   0.03   0.03     0.00   0.00   0.00     0.00        200  met

Selfing 10%, plan alone with reserve 25% every year renewed every 30 years
             lost by a grower    lost by the library   traits     trials
plants    yr 10  yr 20  yr 30    yr 10  yr 20  yr 30  at risk  on target
    10    19.63  19.74  19.60     0.14   0.14   1.99     9.53        136  missed
    20     9.85   9.72   9.83     0.01   0.01   0.17     2.18        184  met
    40     3.07   2.97   3.00     0.00   0.00   0.02     0.15        196  met
    80     0.36   0.39   0.36     0.00   0.00   0.00     0.00        200  met
   160     0.02   0.03   0.03     0.00   0.00   0.00     0.00        200  met

Recommendation: the smallest tested planting that met the target
selfing  plan                                                      each grower should save seed from
    10%  alone with reserve 25% every 20 years                     10 plants (counting only growing plants, it takes 160)
    10%  alone with reserve 0% every year                          10 plants (counting only growing plants, it takes more than was tested)
    10%  alone with reserve 25% every year renewed every 31 years  10 plants (counting only growing plants, it takes 20)
    10%  alone with reserve 25% every year renewed every 30 years  20 plants
