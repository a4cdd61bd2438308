8 growers, 200 traits, 40 years. 100 trials of each planting, from seed 1.
Target: every grower keeps 75% of traits in 90% of trials.
Losses are average numbers of traits.
A trait is at risk if a grower still has it at the end, but in at most 3 plants.

Selfing 5%, plan alone
                        lost by a grower           lost by the library   traits     trials
plants     yr 10   yr 20   yr 30   yr 40    yr 10  yr 20  yr 30  yr 40  at risk  on target
     6    148.86  164.51  170.18  172.74    40.99  61.80  72.15  77.74     1.23          0  missed
    12    121.55  146.39  157.80  164.00    18.69  37.86  51.09  60.82     3.03          0  missed
    25     82.91  114.99  132.46  143.21     3.88  14.61  25.54  34.70     4.97          0  missed
    50     48.22   78.06   98.07  112.37     0.31   2.76   7.76  13.58     6.54          0  missed
   100     20.65   43.70   61.23   75.10     0.01   0.18   0.78   2.20     6.79          0  missed
   200      4.26   17.28   30.11   41.00     0.00   0.01   0.07   0.14     5.36         73  missed

lost by a grower     start  6 plants  12 plants  25 plants  50 plants  100 plants  200 plants
early ripening         40%     56.4%      47.5%      28.5%       9.0%        2.1%        0.1%
drought tolerance      15%     84.0%      79.5%      68.3%      45.5%       23.5%        5.3%
purple skin             5%     95.6%      91.8%      88.5%      76.6%       62.6%       40.5%
mildew resistance       2%     97.6%      97.9%      95.5%      88.6%       83.9%       70.0%
common unseen genes    20%     78.4%      71.7%      55.9%      34.6%       13.2%        1.9%
rare unseen genes       5%     94.5%      92.4%      87.3%      77.8%       61.7%       38.8%

Selfing 5%, plan ring 10% every 5 years
                        lost by a grower           lost by the library   traits     trials
plants     yr 10   yr 20   yr 30   yr 40    yr 10  yr 20  yr 30  yr 40  at risk  on target
     6    135.09  149.37  155.39  157.61    40.77  65.04  79.20  89.21    14.10          0  missed
    12    102.34  122.55  131.88  137.22    19.57  39.96  54.12  64.76    19.46          0  missed
    25     62.88   84.50   96.64  104.99     3.83  15.85  27.37  36.92    23.85          0  missed
    50     32.25   49.19   60.37   68.83     0.24   2.83   8.12  14.81    23.11          0  missed
   100      9.66   21.06   29.50   35.62     0.00   0.08   0.70   2.26    17.98         98  met
   200      1.06    4.62    8.70   12.52     0.00   0.01   0.03   0.10    11.76        100  met

lost by a grower     start  6 plants  12 plants  25 plants  50 plants  100 plants  200 plants
early ripening         40%     41.1%      21.0%       8.8%       0.8%        0.0%        0.0%
drought tolerance      15%     72.6%      64.9%      38.4%      20.6%        2.9%        0.0%
purple skin             5%     93.5%      85.0%      74.3%      59.3%       34.0%       13.6%
mildew resistance       2%     95.9%      93.5%      90.9%      76.9%       61.8%       47.1%
common unseen genes    20%     66.6%      51.6%      29.7%      10.1%        1.1%        0.0%
rare unseen genes       5%     91.1%      85.8%      75.3%      58.5%       34.2%       12.1%

Selfing 5%, plan pool 10% every year
                        lost by a grower            lost by the library   traits     trials
plants     yr 10   yr 20   yr 30   yr 40    yr 10  yr 20  yr 30   yr 40  at risk  on target
     6    116.43  124.93  130.86  136.63    43.49  71.63  90.34  104.58    32.26          0  missed
    12     78.92   89.11   97.26  103.87    20.46  42.35  58.12   70.98    37.70          0  missed
    25     42.05   51.36   59.39   66.46     3.89  16.15  27.93   38.41    36.47          0  missed
    50     16.67   23.60   29.64   35.33     0.27   3.03   8.90   15.75    27.71         95  met
   100      2.86    5.43    8.63   11.79     0.01   0.13   0.91    2.74    18.24        100  met
   200      0.14    0.37    0.83    1.48     0.00   0.03   0.05    0.08     5.35        100  met

lost by a grower     start  6 plants  12 plants  25 plants  50 plants  100 plants  200 plants
early ripening         40%     23.9%       8.6%       0.0%       0.0%        0.0%        0.0%
drought tolerance      15%     67.4%      36.8%      18.1%       5.1%        0.1%        0.0%
purple skin             5%     84.0%      72.9%      61.4%      34.9%       12.3%        1.0%
mildew resistance       2%     93.5%      85.4%      76.3%      64.1%       37.5%       23.3%
common unseen genes    20%     51.7%      28.9%       9.5%       0.9%        0.0%        0.0%
rare unseen genes       5%     85.0%      75.0%      56.7%      34.1%       11.5%        1.3%

Selfing 95%, plan alone
                        lost by a grower           lost by the library   traits     trials
plants     yr 10   yr 20   yr 30   yr 40    yr 10  yr 20  yr 30  yr 40  at risk  on target
     6    166.02  173.24  174.56  174.92    63.58  78.78  82.11  83.02     0.07          0  missed
    12    147.68  164.24  170.62  172.91    39.06  60.90  73.08  78.25     1.09          0  missed
    25    117.08  143.19  155.75  162.41    16.48  34.79  48.96  58.55     2.66          0  missed
    50     79.02  111.29  129.07  140.46     2.85  13.35  24.15  32.33     5.05          0  missed
   100     44.31   73.97   94.35  108.89     0.12   2.03   6.79  12.61     6.72          0  missed
   200     17.77   40.12   57.14   71.08     0.00   0.11   0.55   1.79     6.61          0  missed

lost by a grower     start  6 plants  12 plants  25 plants  50 plants  100 plants  200 plants
early ripening         40%     62.3%      55.6%      48.1%      27.3%        8.4%        0.4%
drought tolerance      15%     86.8%      83.8%      76.5%      63.3%       41.4%       19.4%
purple skin             5%     94.5%      93.5%      92.0%      85.9%       76.1%       58.4%
mildew resistance       2%     99.4%      97.8%      96.8%      94.8%       91.1%       83.5%
common unseen genes    20%     80.1%      78.5%      70.3%      54.1%       32.2%       11.2%
rare unseen genes       5%     94.9%      94.5%      92.3%      86.5%       76.7%       59.7%

Selfing 95%, plan ring 10% every 5 years
                        lost by a grower            lost by the library   traits     trials
plants     yr 10   yr 20   yr 30   yr 40    yr 10  yr 20  yr 30   yr 40  at risk  on target
     6    155.47  161.72  164.61  166.04    65.60  85.42  96.51  104.59     9.55          0  missed
    12    132.00  147.07  151.86  154.07    41.09  64.58  79.20   89.42    14.81          0  missed
    25     95.19  115.24  125.92  132.16    16.83  35.38  49.14   60.81    19.24          0  missed
    50     58.90   79.59   92.42  100.82     3.00  13.64  25.36   34.91    22.70          0  missed
   100     28.08   44.59   55.97   64.21     0.13   2.03   7.04   12.78    22.15          0  missed
   200      7.98   18.66   26.55   32.84     0.01   0.09   0.54    1.90    16.64         98  met

lost by a grower     start  6 plants  12 plants  25 plants  50 plants  100 plants  200 plants
early ripening         40%     50.6%      36.5%      21.5%       6.4%        0.1%        0.0%
drought tolerance      15%     83.1%      70.6%      58.5%      37.8%       16.1%        2.4%
purple skin             5%     93.4%      90.0%      85.3%      66.9%       55.5%       35.6%
mildew resistance       2%     98.8%      96.5%      93.0%      86.8%       77.8%       65.4%
common unseen genes    20%     73.3%      63.9%      47.8%      27.1%        8.4%        0.7%
rare unseen genes       5%     92.8%      90.3%      84.4%      73.8%       55.6%       31.7%

Selfing 95%, plan pool 10% every year
                        lost by a grower              lost by the library   traits     trials
plants     yr 10   yr 20   yr 30   yr 40    yr 10   yr 20   yr 30   yr 40  at risk  on target
     6    143.50  148.13  153.24  155.52    72.81  101.71  118.20  130.12    22.91          0  missed
    12    109.57  119.59  127.91  132.39    42.29   69.34   88.77  102.41    30.83          0  missed
    25     71.43   83.89   92.52  100.79    16.90   38.90   55.94   68.67    35.59          0  missed
    50     37.80   46.55   53.64   60.95     2.66   13.78   24.61   34.77    34.83          1  missed
   100     13.79   20.18   25.66   31.36     0.16    2.16    6.65   12.72    26.43         99  met
   200      2.01    4.24    6.88    9.61     0.00    0.10    0.72    2.00    16.38        100  met

lost by a grower     start  6 plants  12 plants  25 plants  50 plants  100 plants  200 plants
early ripening         40%     47.0%      23.4%       4.5%       0.5%        0.1%        0.0%
drought tolerance      15%     75.6%      58.8%      47.0%      14.6%        2.5%        0.0%
purple skin             5%     84.8%      79.6%      70.8%      54.1%       27.5%       10.8%
mildew resistance       2%     97.3%      92.3%      89.0%      77.4%       62.6%       40.1%
common unseen genes    20%     65.1%      48.2%      26.6%       7.5%        0.6%        0.0%
rare unseen genes       5%     90.5%      84.3%      74.1%      53.2%       30.5%        9.3%

Recommendation: the smallest tested planting that met the target
selfing  plan                    each grower should save seed from
     5%  alone                   no tested planting met the target
     5%  ring 10% every 5 years  100 plants (in year 39, before the last swap, it takes 200)
     5%  pool 10% every year     50 plants
    95%  alone                   no tested planting met the target
    95%  ring 10% every 5 years  200 plants (in year 39, before the last swap, it takes more than was tested)
    95%  pool 10% every year     100 plants
