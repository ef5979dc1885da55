// Why looking only at the splits gives the answers that evidence.stet defines for every day.
part of learning

pub spec fn Band.side(self) -> Side { Side { total: @tally.total, count: @tally.count } }

// Whether the band has just the ratings in its span.
pub spec fn Band.is_true_to(self, tastings: [Tasting]) -> Bool {
  1 <= @shortest <= @longest <= 42 and @side() == between(tastings, @shortest, @longest)
}

pub spec fn are_bands_of(bands: [Band], tastings: [Tasting]) -> Bool {
  (every band in bands {
    band.is_true_to(tastings) and band.shortest == band.longest and band.tally.count > 0
  })
    and (every i in 0..bands.size {
      every j in i + 1..bands.size { bands[i].longest < bands[j].longest }
    })
    and every tasting in tastings {
      any band in bands { band.longest == counted_gap(tasting) }
    }
}

// Whether the split's sides are all the ratings before and after one stretch of untried gaps.
spec fn Split.divides(self, tastings: [Tasting]) -> Bool {
  1 <= @soon.longest < @rested.shortest <= 42
    and are_neighbors(tastings, @soon.longest, @rested.shortest)
    and every days in @soon.longest + 1..=@rested.shortest {
      under(tastings, days) == @soon.side() and at_least(tastings, days) == @rested.side()
    }
}

// Whether these are all the splits up to `limit` days that have enough ratings, in order.
spec fn are_splits_up_to(splits: [Split], tastings: [Tasting], limit: Int) -> Bool {
  (every split in splits {
    split.divides(tastings)
      and split.rested.shortest <= limit
      and split.soon.tally.count >= 3
      and split.rested.tally.count >= 3
  })
    and (every i in 0..splits.size {
      every j in i + 1..splits.size { splits[i].rested.shortest <= splits[j].soon.longest }
    })
    and every days in 2..=limit {
      if under(tastings, days).count >= 3 and at_least(tastings, days).count >= 3 {
        any split in splits { split.soon.longest < days <= split.rested.shortest }
      }
    }
}

spec fn sum_of(bands: [Band]) -> Side {
  Side { total: bands.sum(band => band.tally.total), count: bands.sum(band => band.tally.count) }
}

proof fn bands_add_up(
  bands: [Band],
  tastings: [Tasting],
  from: Int,
  to: Int,
  shortest: Int,
  longest: Int,
) {
  require are_bands_of(bands, tastings) and 0 <= from <= to <= bands.size
  require every i in 0..bands.size {
    (from <= i < to) == (shortest <= bands[i].longest <= longest)
  }

  claim sum_of(bands[from..to]) == between(tastings, shortest, longest)

  if from == to {
    evidence.untried_gaps_are_empty(tastings, shortest, longest)
  } else {
    // The span is made of the earlier bands, the last band, and untried gaps after that.
    last = bands[to - 1].longest
    bands_add_up(bands, tastings, from, to - 1, shortest, last - 1)
    evidence.sides_add_up(tastings, shortest, last - 1, last)
    evidence.untried_gaps_are_empty(tastings, last + 1, longest)
  }
}

proof fn split_divides(split: Split, bands: [Band], tastings: [Tasting], at: Int) {
  require are_bands_of(bands, tastings) and 0 < at < bands.size
  require split.soon.longest == bands[at - 1].longest and split.soon.side() == sum_of(bands[..at])
  require split.rested.shortest == bands[at].shortest and split.rested.side() == sum_of(bands[at..])

  claim split.divides(tastings)

  (last, next) = (split.soon.longest, split.rested.shortest)
  bands_add_up(bands, tastings, 0, at, 1, last)
  bands_add_up(bands, tastings, at, bands.size, next, 42)
  prove every days in last + 1..=next {
    under(tastings, days) == split.soon.side() and at_least(tastings, days) == split.rested.side()
  } by {
    evidence.same_sides_between(tastings, last, next, days)
  }
}

proof fn nothing_outside_the_bands(bands: [Band], tastings: [Tasting]) {
  require are_bands_of(bands, tastings)

  claim every days in 2..=42 {
    if bands.size == 0 or days <= bands[0].longest { under(tastings, days).count == 0 }
  }

  claim every days in 2..=42 {
    if bands.size > 0 and days > bands[bands.size - 1].longest {
      at_least(tastings, days).count == 0
    }
  }
}

proof fn every_drop_is_at_a_split(splits: [Split], tastings: [Tasting]) {
  require are_splits_up_to(splits, tastings, 42)

  claim every days in 2..=42 {
    if suffers_under(tastings, days) {
      any split in splits {
        falls(split.soon.side(), split.rested.side())
          and strength(split.soon.side(), split.rested.side()) == strength_at(tastings, days)
      }
    }
  }
}

spec fn never_falls(soon: Band, splits: [Split]) -> Bool {
  every later in splits {
    if later.rested.shortest > soon.longest { not falls(soon.side(), later.rested.side()) }
  }
}

proof fn split_shows_if_it_is_fine(splits: [Split], tastings: [Tasting], at: Int, days: Int) {
  require are_splits_up_to(splits, tastings, 42) and 0 <= at < splits.size
  require splits[at].soon.longest <= days < splits[at].rested.shortest

  claim is_fine_after(tastings, days) == never_falls(splits[at].soon, splits)

  prove under(tastings, days + 1) == splits[at].soon.side()
  prove at_least(tastings, days + 1) == splits[at].rested.side()
  prove every later in splits {
    at_least(tastings, later.rested.shortest) == later.rested.side()
  }

  prove every later in splits {
    if later.rested.shortest > splits[at].soon.longest { days < later.rested.shortest <= 42 }
  }
}

proof fn splits_show_where_it_is_fine(splits: [Split], tastings: [Tasting]) {
  require are_splits_up_to(splits, tastings, 42)

  claim every at in 0..splits.size {
    is_fine_after(tastings, splits[at].soon.longest) == never_falls(splits[at].soon, splits)
  } by {
    split_shows_if_it_is_fine(splits, tastings, at, splits[at].soon.longest)
  }

  claim every days in 1..=7 {
    if is_fine_after(tastings, days) {
      any split in splits {
        split.soon.longest <= days and never_falls(split.soon, splits)
      }
    }
  }
}

spec fn Split.middle(self) -> Int { (@soon.longest + @rested.shortest).ceil_div(2) }

proof fn middle_stands_for_split(split: Split, tastings: [Tasting]) {
  require split.divides(tastings)

  claim 2 <= split.middle() <= 42 and is_halfway(tastings, split.middle())
  claim under(tastings, split.middle()) == split.soon.side()
  claim at_least(tastings, split.middle()) == split.rested.side()
}

spec fn Split.strength(self) -> Int { strength(@soon.side(), @rested.side()) }

spec fn Split.shows_suffering(self) -> Bool {
  falls(@soon.side(), @rested.side()) and @strength() >= 3_000_000
}

// Whether one of the searches stops at this split, and its sides are all the ratings around it.
spec fn Split.is_step_of(self, tastings: [Tasting]) -> Bool {
  @divides(tastings)
    and falls(@soon.side(), @rested.side())
    and is_found_by_searches(tastings, @middle())
}

// A step among the ratings after an earlier one is a step among them all.
proof fn steps_join(earlier: Split, later: Split, both: Split, tastings: [Tasting]) {
  spec days = earlier.middle()
  spec rested = rested_for(tastings, days)

  require earlier.is_step_of(tastings)
  require later.divides(rested) and is_best_step(rested, later.middle())
  require both.soon.longest == later.soon.longest and both.rested == later.rested
  require both.soon.side() == earlier.soon.side().plus(later.soon.side())

  claim both.is_step_of(tastings)

  // The later step's two gaps are neighbors among all the ratings too.
  (last, next) = (later.soon.longest, later.rested.shortest)
  middle_stands_for_split(earlier, tastings)
  middle_stands_for_split(later, rested)
  evidence.rested_sides(tastings, days, last, last)
  evidence.rested_sides(tastings, days, next, next)
  evidence.untried_gaps_are_empty(rested, 1, days - 1)
  prove days <= last
  prove are_neighbors(tastings, last, next)

  // The joined sides have all the ratings before and after them.
  evidence.same_sides_between(rested, last, next, next)
  evidence.rested_sides(tastings, days, 1, last)
  evidence.rested_sides(tastings, days, next, 42)
  evidence.sides_add_up(tastings, 1, days - 1, last)
  prove every day in last + 1..=next {
    under(tastings, day) == both.soon.side() and at_least(tastings, day) == both.rested.side()
  } by {
    evidence.same_sides_between(tastings, last, next, day)
  }

  // The earlier step's rested side is the later one's two sides together.
  evidence.sides_add_up(tastings, days, last, 42)
  evidence.falls_add_up(earlier.soon.side(), later.soon.side(), later.rested.side())
}
