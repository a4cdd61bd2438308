// Counts the traits that the gardens have lost.
import ./genome { Segment }
import ./pairing { Layout }
import ./plan { Count }
import ./stock { Stock }
import ./study { Scope }
import ./tally { Tally }

// The first is summed over the gardens.
pub data Losses { by_growers: Int = 0, by_library: Int = 0 }

pub fn Losses.of<width>(stock: Stock<width>, layout: Layout, genome: [Segment]) -> Losses {
  var losses = Losses {}
  for k, plants in stock.columns {
    segments = genome[k * width..].first_items(width)
    var everywhere = [u64.max_value(); width]
    for garden in plants[..2 * width * layout.size()].chunks(2 * width * layout.plants) {
      lost = Tally.of<width>(garden, layout.plants, 0).lost
      for word, segment in segments {
        losses.by_growers += (lost[word] & segment.traits).count_ones()
        everywhere[word] &= lost[word]
      }
    }

    for word, segment in segments {
      losses.by_library += (everywhere[word] & segment.traits).count_ones()
    }
  }

  losses
}

// The state of one scope: either each garden by itself, or all of them as one.
pub data Census {
  // This is summed over the gardens.
  at_risk: Int = 0,

  // The most traits that any one garden has lost.
  worst: Int = 0,
}

// Calls `on_lost` for each word of each garden, with the word's index and the traits that are gone.
pub fn Census.of<width>(
  stock: Stock<width>,
  layout: Layout,
  genome: [Segment],
  scope: Scope,
  at_risk: Count,
  on_lost: fn(Int, u64),
) -> Census {
  garden_size = match scope {
    :grower => layout.plants
    :library => layout.size()
  }

  var census = Census {}
  for first in 0..layout.size() by garden_size {
    var lost_here = 0
    for k, plants in stock.columns {
      garden = plants[2 * width * first..][..2 * width * garden_size]
      tally = Tally.of<width>(garden, garden_size, u32(at_risk))
      for word, segment in genome[k * width..].first_items(width) {
        lost = tally.lost[word] & segment.traits
        lost_here += lost.count_ones()
        census.at_risk += (tally.scarce[word] & segment.traits & ~lost).count_ones()
        on_lost(k * width + word, lost)
      }
    }

    census.worst = max(census.worst, lost_here)
  }

  census
}
