# An heirloom variety that six growers keep for thirty years.
growers 6
years 30
plantings 10 20 40 80 160

# One crop that mostly crosses, like squash, and one that mostly selfs, like beans.
selfing 10% 95%

trait 40% early ripening
trait 15% drought tolerance
trait 5% purple skin
trait 2% mildew resistance
traits 30 at 20% common unseen genes
traits 30 at 5% rare unseen genes

plan alone
plan ring 10% every 5 years
plan pool 10% every year

target every grower keeps 75% of traits in 90% of trials
