// What a dish's ratings show, as README.md defines it. The claims in learning.stet are written in
// these terms. None of this runs, and it shares no code or constant with what it judges.
part proofs/evidence

import ../share/rest { Finding }
import ../share/scores { Average }
import ./learning { Tasting }
import ./tally { is_average_of }

// Some of a dish's ratings, added up.
pub spec data Side { total: Int, count: Int }

pub spec fn counted_gap(tasting: Tasting) -> Int {
  if tasting.gap is some(gap) and gap < 42 { gap } else { 42 }
}

// The ratings that came after a gap of `shortest` to `longest` days.
pub spec fn between(tastings: [Tasting], shortest: Int, longest: Int) -> Side {
  Side {
    total: tastings.sum(it => if shortest <= counted_gap(it) <= longest {
      Int(it.score)
    } else {
      0
    }),
    count: tastings.count(it => shortest <= counted_gap(it) <= longest),
  }
}

pub spec fn under(tastings: [Tasting], days: Int) -> Side { between(tastings, 1, days - 1) }
pub spec fn at_least(tastings: [Tasting], days: Int) -> Side { between(tastings, days, 42) }

pub spec fn Side.averages(self, average: Average) -> Bool { is_average_of(average, @total, @count) }

// Each side has three ratings, and the quick repeats average at least half a point lower.
pub spec fn falls(soon: Side, rested: Side) -> Bool {
  opaque
  soon.count >= 3
    and rested.count >= 3
    and 2 * (rested.total * soon.count - soon.total * rested.count) >= soon.count * rested.count
}

// drop² × ab / (a + b), with the drop in thousandths of a point.
pub spec fn strength(soon: Side, rested: Side) -> Int {
  opaque
  drop =
    1000 * (rested.total * soon.count - soon.total * rested.count) / (soon.count * rested.count)
  drop * drop * soon.count * rested.count / (soon.count + rested.count)
}

pub spec fn strength_at(tastings: [Tasting], days: Int) -> Int {
  strength(under(tastings, days), at_least(tastings, days))
}

// There's convincing evidence that the dish is worse when it's back in under `days`.
pub spec fn suffers_under(tastings: [Tasting], days: Int) -> Bool {
  falls(under(tastings, days), at_least(tastings, days))
    and strength_at(tastings, days) >= 3_000_000
}

// The ratings that came after a gap of `days` or more.
pub spec fn rested_for(tastings: [Tasting], days: Int) -> [Tasting] {
  tastings.filter(it => counted_gap(it) >= days)
}

// The ratings apart from those of next-day leftovers.
pub spec fn without_next_day(tastings: [Tasting]) -> [Tasting] {
  tastings.filter(it => it.gap != 1)
}

pub spec fn has_step(tastings: [Tasting]) -> Bool {
  any days in 2..=42 { suffers_under(tastings, days) }
}

// `days` is the middle of a convincing step, and no other step is more convincing.
pub spec fn is_best_step(tastings: [Tasting], days: Int) -> Bool {
  suffers_under(tastings, days) and is_halfway(tastings, days) and every other in 2..=42 {
    if suffers_under(tastings, other) {
      strength_at(tastings, other) <= strength_at(tastings, days)
    }
  }
}

// `days` is the best step among all the ratings, or among those after a rest that was found so.
pub spec fn is_found_by_searches(tastings: [Tasting], days: Int) -> Bool {
  decreases max(days, 0)

  is_best_step(tastings, days) or any earlier in 2..days {
    is_found_by_searches(tastings, earlier) and is_best_step(rested_for(tastings, earlier), days)
  }
}

// The searches among these ratings end at the finding's rest, and its averages are theirs.
pub spec fn lead_to(tastings: [Tasting], finding: Finding) -> Bool {
  2 <= finding.days <= 42
    and is_found_by_searches(tastings, finding.days)
    and is_halfway(tastings, finding.days)
    and falls(under(tastings, finding.days), at_least(tastings, finding.days))
    and under(tastings, finding.days).averages(finding.too_soon)
    and at_least(tastings, finding.days).averages(finding.rested)
}

// The dish has come back within `days`, and no longer wait made it half a point better.
pub spec fn is_fine_after(tastings: [Tasting], days: Int) -> Bool {
  soon = under(tastings, days + 1)
  soon.count >= 3
    and at_least(tastings, days + 1).count >= 3
    and every wait in days + 1..=42 { not falls(soon, at_least(tastings, wait)) }
}

// `days` is halfway between two neighboring gaps that have been tried, rounded up.
pub spec fn is_halfway(tastings: [Tasting], days: Int) -> Bool {
  any last in 1..=42 {
    any next in 1..=42 {
      are_neighbors(tastings, last, next) and days == (last + next + 1) / 2
    }
  }
}

pub spec fn are_neighbors(tastings: [Tasting], last: Int, next: Int) -> Bool {
  last < next
    and between(tastings, last, last).count > 0
    and between(tastings, next, next).count > 0
    and every tasting in tastings { not (last < counted_gap(tasting) < next) }
}

// Each side has `ratings` or more, and their averages are at least `thousandths` apart.
pub spec fn is_clear_drop(soon: Side, rested: Side, ratings: Int, thousandths: Int) -> Bool {
  soon.count >= ratings
    and rested.count >= ratings
    and 1000 * (rested.total * soon.count - soon.total * rested.count)
      >= thousandths * soon.count * rested.count
}
