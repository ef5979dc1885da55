// The points on a dish's chart. Neighboring gaps are pooled until each point has enough ratings.
import ../share/rest { Rest }
import ../share/scores { Average }
import ./learning { Band, Tasting }

pub data Point { key shortest: Int, longest: Int, average: Average, is_too_soon: Bool }

pub fn points(tastings: [Tasting], learned: Rest) -> List<Point> {
  bands = learning.bands_of(tastings)
  limit = if learned is :suffers(finding) { finding.days } else { 0 }

  // Each side of the limit is pooled by itself, or the step would be blurred.
  pools =
    pooled(bands.filter(it => it.longest < limit)) + pooled(bands.filter(it => it.longest >= limit))
  pools.filter_map(pool => Point {
    shortest: pool.shortest,
    longest: pool.longest,
    average: try pool.tally.average(),
    is_too_soon: pool.longest < limit,
  })
}

// A new pool only starts when the last has enough ratings, and there are enough left for another.
fn pooled(bands: [Band]) -> List<Band> {
  var pools = List<Band>()
  for at, band in bands {
    is_enough_left = bands[at..].sum(it => it.tally.count) >= scores.enough_ratings
    if pools.last() is some(last) and not (last.tally.is_enough() and is_enough_left) {
      pools[pools.size - 1] = last.joined(band)
    } else {
      pools.push(band)
    }
  }

  pools
}
