6 growers, 64 traits, 30 years. 2,000 trials of each planting, from seed 1.
Target: every grower keeps 75% of traits in 90% of trials.
Losses are average numbers of traits.
A trait is at risk if a grower still has it at the end, but in at most 3 plants.
Stored seed lasts 10 years, and the library keeps a trait while its reserve has it.

Selfing 10%, plan alone
             lost by a grower    lost by the library   traits     trials
plants    yr 10  yr 20  yr 30    yr 10  yr 20  yr 30  at risk  on target
    10    41.75  48.86  51.94    11.71  19.06  23.67     1.38          0  missed
    15    35.71  44.42  48.63     7.32  14.05  18.77     1.80          0  missed
    25    27.11  37.22  42.72     3.13   8.45  12.65     2.33          0  missed
    40    19.23  29.30  35.56     0.90   4.04   7.35     2.74          0  missed
    80     9.59  17.77  23.76     0.07   0.66   1.95     2.77          0  missed
   200     1.68   6.05  10.20     0.00   0.02   0.08     2.00      1,865  met

Selfing 10%, plan alone with reserve 25% every year renewed every 10 years
             lost by a grower    lost by the library   traits     trials
plants    yr 10  yr 20  yr 30    yr 10  yr 20  yr 30  at risk  on target
    10    19.58  21.48  23.08     1.99   5.06   8.12    24.05          0  missed
    15    13.54  15.18  16.60     0.57   2.11   4.14    21.80        108  missed
    25     7.21   8.48   9.64     0.08   0.44   1.21    17.42      1,866  met
    40     3.02   3.89   4.70     0.01   0.07   0.25    13.71      2,000  met
    80     0.38   0.55   0.78     0.00   0.00   0.01     6.02      2,000  met
   200     0.01   0.01   0.02     0.00   0.00   0.00     0.29      2,000  met

Selfing 10%, plan alone with reserve 50% every 10 years renewed every 10 years
             lost by a grower    lost by the library   traits     trials
plants    yr 10  yr 20  yr 30    yr 10  yr 20  yr 30  at risk  on target
    10    20.10  22.78  24.69     2.04   5.39   8.84    25.09          0  missed
    15    13.93  16.31  18.06     0.60   2.37   4.79    23.87         24  missed
    25     7.54   9.41  10.94     0.09   0.53   1.57    19.60      1,522  missed
    40     3.21   4.48   5.63     0.01   0.09   0.35    15.68      1,999  met
    80     0.42   0.73   1.11     0.00   0.00   0.01     8.25      2,000  met
   200     0.01   0.02   0.03     0.00   0.00   0.00     0.50      2,000  met

Selfing 10%, plan alone with reserve 25% every year
             lost by a grower    lost by the library   traits     trials
plants    yr 10  yr 20  yr 30    yr 10  yr 20  yr 30  at risk  on target
    10    19.58  43.20  49.40     1.99  14.01  20.65     2.45          0  missed
    15    13.54  37.37  45.15     0.57   9.18  15.33     3.01          0  missed
    25     7.21  28.96  38.18     0.08   4.38   9.43     3.64          0  missed
    40     3.02  20.94  30.34     0.01   1.44   4.75     3.92          0  missed
    80     0.38  10.91  18.73     0.00   0.13   0.88     3.49          1  missed
   200     0.01   2.21   6.68     0.00   0.00   0.02     2.32      1,996  met

Recommendation: the smallest tested planting that met the target
selfing  plan                                                          each grower should save seed from
    10%  alone                                                         200 plants
    10%  alone with reserve 25% every year renewed every 10 years      25 plants
    10%  alone with reserve 50% every 10 years renewed every 10 years  40 plants (in year 29, before the last draw, it takes 200)
    10%  alone with reserve 25% every year                             200 plants (the reserve was too old to sow in year 11)
