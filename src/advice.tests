// Each row is a planting and its successes in 200 trials, of which the target needs 95%.
fn advice_for(rows: [(Count, Int)]) -> Count? {
  outcomes = rows.map(((plants, successes)) => {
    totals = Totals { lost_by_growers: [], lost_by_library: [], lost_by_trait: [], successes }
    Outcome { plants, totals }
  })

  recommend(outcomes, 200, 950_000)
}

test "meeting the target exactly is enough, and one trial short isn't" {
  expect advice_for([(10, 189), (20, 190), (40, 200)]) == 20
}

test "the smallest is chosen, whatever the order and whatever larger ones did" {
  expect advice_for([(80, 200), (40, 189), (20, 191), (10, 3)]) == 20
}

test "nothing is recommended if nothing met the target" {
  expect advice_for([(10, 0), (20, 189)]) is none
  expect advice_for([]) is none
}
