// Learns how long a dish needs to rest, by comparing its scores with the gaps before them. It lines
// the scores up by gap, and looks for the places where they step up.
part proofs/learning

import ../share/rest { Finding, full_rest, Rest, usual_rest }
import ../share/scores { Score }
import ./evidence {
  are_neighbors, at_least, between, counted_gap, falls, has_step, is_best_step, is_fine_after,
  is_found_by_searches, is_halfway, lead_to, rested_for, Side, strength, strength_at, suffers_under,
  under, without_next_day,
}
import ./tally { Tally }

// One rating, and the days since its author had last had the dish. That's none the first time.
pub data Tasting { gap: Int?, score: Score } where (gap else 1) >= 1

// A first serving counts as fully rested, and no gap counts as longer than that.
fn Tasting.days_rested(self) -> Int { min(@gap else full_rest, full_rest) }

fn Tasting.is_next_day(self) -> Bool { @gap == 1 }

// The ratings whose gaps were from `shortest` to `longest` days.
pub data Band { shortest: Int, longest: Int, tally: Tally }

pub fn Band.joined(self, later: Band) -> Band {
  Band { shortest: @shortest, longest: later.longest, tally: @tally.plus(later.tally) }
}

pub fn learn(tastings: [Tasting]) -> Rest {
  // No convincing drop is missed, and none is imagined.
  claim (result is :suffers(_)) == (has_step(tastings) or has_step(without_next_day(tastings)))

  // The next-day ratings are only left out if there's no step with them.
  claim if result is :suffers(finding) {
    finding.leaves_out_next_day == not has_step(tastings)
      and (if has_step(tastings) {
        lead_to(tastings, finding)
      } else {
        lead_to(without_next_day(tastings), finding)
      })
      and at_least(tastings, finding.days).averages(finding.rested)
  }

  // Once a dish has had its rest, nothing convincing says that it's better after a longer one.
  claim if result is :suffers(finding) { not has_step(rested_for(tastings, finding.days)) }

  // Any other dish is fine after the first day that it has held up, if that's within a week.
  claim if result is :holds_up(days) {
    1 <= days <= 7
      and is_fine_after(tastings, days)
      and every earlier in 1..days { not is_fine_after(tastings, earlier) }
  }

  claim if result is :unknown {
    every days in 1..=7 { not is_fine_after(tastings, days) }
  }

  if search(tastings) is some(finding) { return :suffers(finding) }

  // Leftovers can be liked though a repeat a few days later isn't, and would then hide the drop.
  others = tastings.filter(it => not it.is_next_day())
  if others.size < tastings.size and search(others) is some(finding) {
    proof evidence.next_day_is_never_rested(tastings, finding.days)
    return :suffers(Finding { ..finding, leaves_out_next_day: true })
  }

  splits = splits_of(tastings)
  proof splits_show_where_it_is_fine(splits, tastings)
  harmless = splits.first_where(split => holds_up(split.soon, splits))
  prove every other in splits {
    if other.soon.longest <= 7 and never_falls(other.soon, splits) {
      harmless is some(found) and found.soon.longest <= other.soon.longest
    }
  }

  if harmless is some(split) { :holds_up(split.soon.longest) } else { :unknown }
}

// Returns the rest that these ratings call for, if any step among them convinces. A dish can
// recover in stages, so the ratings after each step are searched for another.
fn search(tastings: [Tasting]) -> Finding? {
  claim (result is not none) == has_step(tastings)
  claim if result is some(finding) {
    lead_to(tastings, finding)
      and not has_step(rested_for(tastings, finding.days))
      and not finding.leaves_out_next_day
  }

  var step = try best_step(tastings)
  loop {
    // Each later step is joined to the ones before it, so it still divides all the ratings.
    invariant step.is_step_of(tastings)

    finding = step.finding()
    rested = tastings.filter(it => it.days_rested() >= finding.days)
    prove identical(rested, rested_for(tastings, finding.days))
    later = best_step(rested) else return finding
    both = Split { soon: step.soon.joined(later.soon), rested: later.rested }
    proof steps_join(step, later, both, tastings)
    step = both
  }
}

fn best_step(tastings: [Tasting]) -> Split? {
  claim (result is not none) == has_step(tastings)
  claim if result is some(best) {
    best.is_step_of(tastings) and is_best_step(tastings, best.middle())
  }

  splits = splits_of(tastings)
  proof every_drop_is_at_a_split(splits, tastings)
  best = try most_convincing(splits)
  proof middle_stands_for_split(best, tastings)
  prove is_best_step(tastings, best.middle())
  best
}

fn most_convincing(splits: [Split]) -> Split? {
  proved require every split in splits {
    split.soon.tally.count >= 3 and split.rested.tally.count >= 3
  }

  claim if result is some(best) { splits.has(best) and best.shows_suffering() }
  claim every split in splits {
    if split.shows_suffering() { result is some(best) and split.strength() <= best.strength() }
  }

  convincing = splits.filter(split => split.is_convincing())
  prove every split in splits {
    if split.shows_suffering() { convincing.has(split) }
  }

  convincing.max_by(split => split.weight())
}

// Quick repeats have to stand up to each longer wait. If they were only compared with all the other
// ratings together, more quick repeats among those would hide a drop.
fn holds_up(soon: Band, splits: [Split]) -> Bool {
  proved require soon.tally.count >= 3
  proved require every split in splits { split.rested.tally.count >= 3 }
  claim result == (soon.longest <= 7 and never_falls(soon, splits))

  soon.longest <= usual_rest
    and not splits.any(
      later => later.rested.shortest > soon.longest
        and Split { soon, rested: later.rested }.has_drop()
    )
}

// Returns a band for each gap that has been tried, shortest first.
pub fn bands_of(tastings: [Tasting]) -> List<Band> {
  claim are_bands_of(result, tastings)

  var tallies = Map<Int, Tally>()
  for at, tasting in tastings {
    invariant every gap, tally in tallies { 1 <= gap <= 42 and tally.count > 0 }
    invariant every earlier in tastings[..at] { tallies.has(counted_gap(earlier)) }
    invariant every gap: Int {
      between(tastings[..at], gap, gap) == match tallies.get(gap) {
        some(tally) => Side { total: tally.total, count: tally.count }
        none => Side { total: 0, count: 0 }
      }
    }

    edit tally = tallies.get_or_insert(tasting.days_rested(), Tally {})
    tally = tally.plus(Tally { total: tasting.score, count: 1 })
  }

  bands = tallies.map((gap, tally) => Band { shortest: gap, longest: gap, tally })
  bands.sorted_by(band => band.shortest)
}

// One way to divide all the ratings into those that came soon and those that came after a rest.
data Split { soon: Band, rested: Band }

fn splits_of(tastings: [Tasting]) -> List<Split> {
  claim are_splits_up_to(result, tastings, 42)

  bands = bands_of(tastings)
  proof nothing_outside_the_bands(bands, tastings)
  var splits = List<Split>()
  for at in 1..bands.size {
    invariant if bands.size > 0 { are_splits_up_to(splits, tastings, bands[at - 1].longest) }

    split = Split { soon: join_all(bands[..at]), rested: join_all(bands[at..]) }
    proof split_divides(split, bands, tastings, at)
    if split.soon.tally.is_enough() and split.rested.tally.is_enough() { splits.push(split) }
  }

  splits
}

fn join_all(bands: [Band]) -> Band {
  require not bands.is_empty()
  claim result.shortest == bands[0].shortest and result.longest == bands[bands.size - 1].longest
  claim result.side() == sum_of(bands)

  var whole = bands[0]
  for band in bands[1..] { whole = whole.joined(band) }
  whole
}

// How much lower the quick repeats scored, in thousandths of a point.
fn Split.drop(self) -> Int {
  (soon, rested) = (@soon.tally, @rested.tally)
  1000 * (rested.total * soon.count - soon.total * rested.count) / (soon.count * rested.count)
}

fn Split.has_drop(self) -> Bool {
  claim if @soon.tally.count >= 3 and @rested.tally.count >= 3 {
    result == falls(@soon.side(), @rested.side())
  }

  @drop() >= 500
}

// How much of the variation in the scores the split explains: the sum of squares between its sides.
fn Split.weight(self) -> Int {
  claim result == @strength()

  (soon, rested) = (@soon.tally.count, @rested.tally.count)
  @drop() * @drop() * soon * rested / (soon + rested)
}

// The fewer the ratings, the larger the drop has to be, so that chance seldom accuses a dish. This
// takes over 1.4 points with three ratings on each side, one with six, and half a point with 24.
fn Split.is_convincing(self) -> Bool {
  claim if @soon.tally.count >= 3 and @rested.tally.count >= 3 { result == @shows_suffering() }

  @has_drop() and @weight() >= 3_000_000
}

// The dish recovers somewhere between the two sides. Advising the middle means that each repeat
// which follows the advice halves the doubt.
fn Split.finding(self) -> Finding {
  claim result.days == @middle() and not result.leaves_out_next_day
  claim @soon.side().averages(result.too_soon) and @rested.side().averages(result.rested)

  Finding {
    days: (@soon.longest + @rested.shortest).ceil_div(2),
    too_soon: @soon.tally.average() else panic("each side has enough ratings"),
    rested: @rested.tally.average() else panic("each side has enough ratings"),
  }
}

// Whatever the formula says, a crew that's plainly tired of a dish isn't ignored: not with six
// ratings on each side of a whole point's drop, nor with 24 on each side of half a point's.
pub proof fn a_clear_drop_is_never_missed(tastings: [Tasting], days: Int) {
  spec soon = under(tastings, days)
  spec rested = at_least(tastings, days)

  require 2 <= days <= 42
  require evidence.is_clear_drop(soon, rested, 6, 1000)
    or evidence.is_clear_drop(soon, rested, 24, 500)

  claim if learn(tastings) returns learned { learned is :suffers(_) }

  evidence.clear_drops_convince(soon, rested)
}

// However good its leftovers are, they don't clear a dish that would suffer without them.
pub proof fn leftovers_never_hide_a_drop(tastings: [Tasting], others: [Tasting]) {
  require identical(others, without_next_day(tastings))

  claim if learn(others) returns without and learn(tastings) returns learned {
    if without is :suffers(_) { learned is :suffers(_) }
  }

  evidence.next_day_only_goes_once(tastings)
}

// A dish isn't accused if it's always given the same score, however it has been served.
pub proof fn a_steady_dish_is_never_accused(tastings: [Tasting], score: Score) {
  require every tasting in tastings { tasting.score == score }

  claim if learn(tastings) returns learned { learned is not :suffers(_) }

  prove every days in 2..=42 { not falls(under(tastings, days), at_least(tastings, days)) } by {
    evidence.steady_total(tastings, score, 1, days - 1)
    evidence.steady_total(tastings, score, days, 42)
  }

  spec others = without_next_day(tastings)
  prove every days in 2..=42 { not falls(under(others, days), at_least(others, days)) } by {
    evidence.steady_total(others, score, 1, days - 1)
    evidence.steady_total(others, score, days, 42)
  }
}
