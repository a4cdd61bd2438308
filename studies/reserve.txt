# The heirloom variety again, with seed that the library stores for later years.
growers 6
years 30
plantings 10 15 25 40 80 200
selfing 10%

trait 40% early ripening
trait 15% drought tolerance
trait 5% purple skin
trait 2% mildew resistance
traits 30 at 20% common unseen genes
traits 30 at 5% rare unseen genes

plan alone
plan alone with reserve 25% every year renewed every 10 years
plan alone with reserve 50% every 10 years renewed every 10 years
plan alone with reserve 25% every year
shelf-life 10

target every grower keeps 75% of traits in 90% of trials
