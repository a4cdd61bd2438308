1 grower, 64 traits, 29 years. 200 trials of each planting, from seed 1.
Target: the library keeps 75% of traits in 90% of trials.
Losses are average numbers of traits.
A trait is at risk if the library still has it at the end, but in at most 3 plants.
Stored seed lasts 20 years, and the library keeps a trait while its reserve has it.

Selfing 10%, plan alone with reserve 25% every year renewed every 10 years
             lost by a grower    lost by the library   traits     trials
plants    yr 10  yr 20  yr 29    yr 10  yr 20  yr 29  at risk  on target
    10    23.96  30.84  35.88    23.96  30.84  30.84    17.00          0  missed
    20    13.20  19.46  24.40    13.20  19.46  19.46    16.77         39  missed
    40     5.00   9.39  13.27     5.00   9.39   9.39    13.65        200  met
    60     2.19   5.45   8.61     2.19   5.45   5.45    11.04        200  met
    80     0.87   3.02   5.49     0.87   3.02   3.02     9.14        200  met
   160     0.05   0.38   1.08     0.05   0.38   0.38     3.43        200  met
   320     0.00   0.01   0.08     0.00   0.01   0.01     0.34        200  met

Selfing 10%, plan alone with reserve 10% every year renewed every 20 years
             lost by a grower    lost by the library   traits     trials
plants    yr 10  yr 20  yr 29    yr 10  yr 20  yr 29  at risk  on target
    10    29.40  30.36  38.99    12.76  30.36  30.36    18.59          1  missed
    20    18.44  19.20  27.92     4.70  19.20  19.20    19.45         50  missed
    40     8.66   8.98  16.80     0.80   8.98   8.98    17.05        199  met
    60     4.62   5.03  10.96     0.14   5.03   5.03    13.82        200  met
    80     2.60   2.59   7.13     0.06   2.59   2.59    11.72        200  met
   160     0.26   0.30   2.02     0.00   0.30   0.30     5.48        200  met
   320     0.01   0.03   0.20     0.00   0.03   0.03     0.76        200  met

Selfing 10%, plan alone with reserve 25% every year
             lost by a grower    lost by the library   traits     trials
plants    yr 10  yr 20  yr 29    yr 10  yr 20  yr 29  at risk  on target
    10    23.96  23.99  43.25    12.76  23.99  43.25     6.34          0  missed
    20    13.20  13.04  32.76     4.70  13.04  32.76     6.87          0  missed
    40     5.00   4.54  20.39     0.80   4.54  20.39     6.46         21  missed
    60     2.19   2.05  14.71     0.14   2.05  14.71     5.47        145  missed
    80     0.87   0.90  11.02     0.06   0.90  11.02     4.71        196  met
   160     0.05   0.07   3.73     0.00   0.07   3.73     3.19        200  met
   320     0.00   0.00   0.43     0.00   0.00   0.43     0.83        200  met

Selfing 10%, plan alone with reserve 0% every year renewed every 20 years
             lost by a grower    lost by the library   traits     trials
plants    yr 10  yr 20  yr 29    yr 10  yr 20  yr 29  at risk  on target
    10    41.57  48.74  51.70    12.76  48.74  48.74     4.36          0  missed
    20    31.42  41.00  45.63     4.70  41.00  41.00     6.82          0  missed
    40    19.18  29.35  34.98     0.80  29.35  29.35     8.55          0  missed
    60    13.58  22.73  28.48     0.14  22.73  22.73     8.55          6  missed
    80     9.36  17.39  22.87     0.06  17.39  17.39     8.52         82  missed
   160     3.10   8.62  12.97     0.00   8.62   8.62     6.44        199  met
   320     0.27   2.43   5.00     0.00   2.43   2.43     3.94        200  met

Recommendation: the smallest tested planting that met the target
selfing  plan                                                      each grower should save seed from
    10%  alone with reserve 25% every year renewed every 10 years  40 plants (counting only growing plants, it takes 60)
    10%  alone with reserve 10% every year renewed every 20 years  40 plants (counting only growing plants, it takes 60)
    10%  alone with reserve 25% every year                         80 plants (the reserve was too old to sow in year 21)
    10%  alone with reserve 0% every year renewed every 20 years   160 plants (counting only growing plants, it takes 320)
