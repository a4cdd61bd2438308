// Counts the traits that the gardens have lost.
import ./column { pair_at }
import ./genome { Segment }
import ./pairing { Layout }
import ./plan { Count }
import ./stock { Stock }
import ./study { Scope }
import ./tally { Tally }

// The losses in one scope: either each garden by itself, or all of them as one.
pub data Census {
  // These two are summed over the gardens.
  lost: Int = 0,
  at_risk: Int = 0,

  // The most traits that any one garden has lost.
  worst: Int = 0,
}

// Calls `on_lost` for each word of each garden, with the word's index and the traits that are gone.
pub fn Census.of<width>(
  stock: Stock<width>,
  layout: Layout,
  genome: [Segment],
  scope: Scope,
  at_risk: Count,
  on_lost: fn(Int, u64),
) -> Census {
  garden_size = match scope {
    :grower => layout.plants
    :library => layout.size()
  }

  var census = Census {}
  for first in 0..layout.size() by garden_size {
    var lost_here = 0
    for word, segment in genome {
      tally = Tally.of(
        List.filled_by(
          garden_size,
          i => pair_at<width>(stock.columns[word / width], first + i, word % width),
        )
      )
      lost = tally.at_most(0) & segment.traits
      lost_here += lost.count_ones()
      census.at_risk += (tally.at_most(u32(at_risk)) & segment.traits & ~lost).count_ones()
      on_lost(word, lost)
    }

    census.lost += lost_here
    census.worst = max(census.worst, lost_here)
  }

  census
}
