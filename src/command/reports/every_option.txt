3 growers, 300 traits, 51 years. 40 trials of each planting, from seed 7.
Target: every grower keeps 60% of traits in 80% of trials.
Losses are average numbers of traits.
A trait is at risk if a grower still has it at the end, but in at most 8 plants.

Selfing 2.5%, plan ring 20% every year
                lost by a grower      lost by the library   traits     trials
plants     yr 20   yr 40   yr 51    yr 20   yr 40   yr 51  at risk  on target
     5    123.51  167.63  180.61    99.85  157.60  173.90   119.39          0  missed
    17     23.76   63.77   82.03    12.97   52.90   72.00    86.20         40  met
    40      0.98   10.04   18.27     0.25    6.83   13.35    48.44         40  met

lost by a grower   start  5 plants  17 plants  40 plants
drought tolerance    15%     85.0%      44.2%      19.2%
unseen genes         30%     60.1%      27.3%       6.0%

Selfing 95%, plan ring 20% every year
                lost by a grower       lost by the library   traits     trials
plants     yr 20   yr 40   yr 51     yr 20   yr 40   yr 51  at risk  on target
     5    176.47  201.64  205.78    161.70  196.50  203.80    94.22          0  missed
    17     64.61  119.08  139.38     46.90  106.42  129.95    70.83          7  missed
    40     12.42   47.37   63.83      5.45   38.88   55.40    68.08         39  met

lost by a grower   start  5 plants  17 plants  40 plants
drought tolerance    15%     87.5%      72.5%      55.0%
unseen genes         30%     68.5%      46.4%      21.2%

Recommendation: the smallest tested planting that met the target
selfing  plan                 each grower should save seed from
   2.5%  ring 20% every year  17 plants
    95%  ring 20% every year  40 plants
