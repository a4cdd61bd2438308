growers 4
years 20
plantings 20 40 80 160
selfing 10%
traits 20 at 30% common genes
traits 20 at 5% rare genes
plan alone
plan pool 10% every year
target every grower keeps 75% of traits in 90% of trials
