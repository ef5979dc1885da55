// Facts about sums of ratings, for the proofs about learning.
part of evidence

pub proof fn sides_add_up(tastings: [Tasting], shortest: Int, middle: Int, longest: Int) {
  require shortest - 1 <= middle <= longest

  spec whole = between(tastings, shortest, longest)
  spec early = between(tastings, shortest, middle)
  spec late = between(tastings, middle + 1, longest)
  claim whole.total == early.total + late.total and whole.count == early.count + late.count

  if tastings.size > 0 {
    sides_add_up(tastings[..tastings.size - 1], shortest, middle, longest)
  }
}

pub proof fn untried_gaps_are_empty(tastings: [Tasting], shortest: Int, longest: Int) {
  require every tasting in tastings { not (shortest <= counted_gap(tasting) <= longest) }

  claim between(tastings, shortest, longest) == Side { total: 0, count: 0 }
}

// Any day between two neighboring gaps divides the ratings in the same way.
pub proof fn same_sides_between(tastings: [Tasting], last: Int, next: Int, days: Int) {
  require are_neighbors(tastings, last, next) and 1 <= last < days <= next <= 42

  claim under(tastings, days) == between(tastings, 1, last)
  claim at_least(tastings, days) == between(tastings, next, 42)
}

pub proof fn rested_sides(tastings: [Tasting], days: Int, shortest: Int, longest: Int) {
  claim between(rested_for(tastings, days), shortest, longest)
    == between(tastings, max(days, shortest), longest)

  if tastings.size > 0 {
    rested_sides(tastings[..tastings.size - 1], days, shortest, longest)
  }
}

// A rest is longer than a day, so the ratings after it are the same without the leftovers.
pub proof fn next_day_is_never_rested(tastings: [Tasting], days: Int) {
  require days > 1

  claim identical(rested_for(without_next_day(tastings), days), rested_for(tastings, days))
  claim at_least(without_next_day(tastings), days) == at_least(tastings, days)

  if tastings.size > 0 {
    next_day_is_never_rested(tastings[..tastings.size - 1], days)
  }
}

pub proof fn next_day_only_goes_once(tastings: [Tasting]) {
  claim identical(without_next_day(without_next_day(tastings)), without_next_day(tastings))

  if tastings.size > 0 { next_day_only_goes_once(tastings[..tastings.size - 1]) }
}

pub spec fn Side.plus(self, other: Side) -> Side {
  Side { total: @total + other.total, count: @count + other.count }
}

// If the scores step up twice, the first two stages together are still below the third.
pub proof fn falls_add_up(first: Side, second: Side, third: Side) {
  require falls(first, second.plus(third)) and falls(second, third)

  claim falls(first.plus(second), third)

  (a, b, c) = (first.count, second.count, third.count)
  (x, y, z) = (first.total, second.total, third.total)
  prove a >= 3 and b >= 3 and c >= 3 and z * b >= y * c
  prove a * (z * b - y * c) >= 0
  prove c * (2 * ((y + z) * a - x * (b + c)) - a * (b + c)) >= 0
  prove (b + c) * (2 * (z * a - x * c) - a * c) >= 0
}

pub proof fn steady_total(tastings: [Tasting], score: Int, shortest: Int, longest: Int) {
  require every tasting in tastings { tasting.score == score }

  spec side = between(tastings, shortest, longest)
  claim side.total == score * side.count

  if tastings.size > 0 {
    steady_total(tastings[..tastings.size - 1], score, shortest, longest)
  }
}

pub proof fn clear_drops_convince(soon: Side, rested: Side) {
  require is_clear_drop(soon, rested, 6, 1000) or is_clear_drop(soon, rested, 24, 500)

  claim falls(soon, rested) and strength(soon, rested) >= 3_000_000

  (a, b) = (soon.count, rested.count)
  drop = 1000 * (rested.total * a - soon.total * b) / (a * b)
  if is_clear_drop(soon, rested, 6, 1000) {
    prove drop >= 1000 and a * b >= 3 * (a + b)
  } else {
    prove drop >= 500 and a * b >= 12 * (a + b)
  }
}

pub proof fn all_gaps_are_covered(tastings: [Tasting]) {
  claim at_least(tastings, 1).count == tastings.size
  claim at_least(tastings, 1).total == tastings.map(it => it.score).sum(score => Int(score))

  if tastings.size > 0 { all_gaps_are_covered(tastings[..tastings.size - 1]) }
}
