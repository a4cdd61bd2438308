# A seed library's full study: eight growers keep 200 traits for forty years.
growers 8
years 40
plantings 6 12 25 50 100 200
selfing 5% 95%

trait 40% early ripening
trait 15% drought tolerance
trait 5% purple skin
trait 2% mildew resistance
traits 98 at 20% common unseen genes
traits 98 at 5% rare unseen genes

plan alone
plan ring 10% every 5 years
plan pool 10% every year

target every grower keeps 75% of traits in 90% of trials
