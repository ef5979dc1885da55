// Chooses dishes for the plan's empty days.
import json { Json }
import time
import ./access
import ./advice
import ./gaps { Day }
import ./schedule { has_serving, is_record_of, is_too_soon, will_eat }
import ./state { State }
import ./track_record { TrackRecord }

// Even a dish that's fine after a day isn't brought back sooner than this.
const least_gap = 3

// Any serving that's further away than this is as good as none.
const far_enough = 14

// How many days got a dish, and which stayed empty.
pub data Filled {
  count: Int = 0,
  none_qualified: List<time.Date> = [],
  without_people: List<time.Date> = [],
}

// A page that was opened before a deploy still reads the reply by its earlier name.
pub Filled is Json { none_qualified as "without_dish" }

pub fn fill(edit db: State, today: Day, days: [Day]) -> Filled {
  proved require every day in days { day >= today }
  claim identical(db, State { ..old db, planned: db.planned })
  claim only_adds(db, old db, days)
  claim every dish_id: Text {
    if TrackRecord(old db, dish_id) returns record {
      is_spread_out(db, old db, today, dish_id, record.rest.days())
    }
  }

  liked = well_liked(db)
  var filled = Filled {}
  for day in days {
    invariant only_adds(db, old db, days)
    invariant every dish_id: Text {
      if TrackRecord(old db, dish_id) returns record {
        is_spread_out(db, old db, today, dish_id, record.rest.days())
      }
    }

    if db.planned.has(day) or schedule.is_served(db, today, day) { continue }
    people = schedule.expected_on(db, today, day)
    if people.is_empty() {
      filled.without_people.push(time.Date.from_day_number(day))
    } else if choose(db, today, liked, people, day) is some(dish_id) {
      db.planned.put(day, dish_id)
      filled.count += 1
    } else {
      filled.none_qualified.push(time.Date.from_day_number(day))
    }
  }

  filled
}

// The well-liked dishes on the menu, best liked first and then by name.
fn well_liked(db: State) -> List<TrackRecord> {
  claim if succeeds {
    every record in result {
      schedule.is_current(record, db)
        and db.dishes.row(record.dish_id) is some(dish)
        and not dish.is_retired
        and record.liking is some(liking)
        and liking.tenths >= 35
    }
  }

  db.dishes.all()
    .keys()
    .filter(id => not access.dish(db, id).is_retired)
    .map(id => TrackRecord(db, id))
    .filter(record => advice.is_well_liked(record.liking))
    .sorted_by(
      record => advice.best_liked_first(record.liking, access.dish(db, record.dish_id).name)
    )
}

// Of equally good dishes, this takes the first.
fn choose(db: State, today: Day, liked: [TrackRecord], people: [Text], day: Day) -> Text? {
  proved require every record in liked { is_record_of(record, db) }
  claim match result {
    some(dish_id) => any record in liked {
      record.dish_id == dish_id and qualifies(db, today, record, people, day)
    }
    none => every record in liked { not qualifies(db, today, record, people, day) }
  }

  var best: Text? = none, best_gap = 0
  for at, record in liked {
    invariant match best {
      some(dish_id) => any found in liked {
        found.dish_id == dish_id and qualifies(db, today, found, people, day)
      }
      none => best_gap == 0
        and every tried in liked[..at] { not qualifies(db, today, tried, people, day) }
    }

    gaps = schedule.servings(db, today, record, people).map(served => (Int(served) - day).abs())
    if gaps.any(gap => gap < max(least_gap, record.rest.days())) { continue }
    nearest = min(gaps.min() else far_enough, far_enough)
    if nearest > best_gap { (best, best_gap) = (some(copy record.dish_id), nearest) }
  }

  best
}

// ## What the claims above mean

spec fn qualifies(db: State, today: Day, record: TrackRecord, people: [Text], day: Day) -> Bool {
  every person in people {
    every served: Day {
      if has_serving(db, today, person, record.dish_id, served) {
        is_far(served, day, record.rest.days())
      }
    }
  }
}

spec fn is_far(served: Int, day: Int, rest: Int) -> Bool { (served - day).abs() >= max(rest, 3) }

// No dish is replaced or cleared, and no other day gets one.
pub spec fn only_adds(db: State, was: State, days: [Day]) -> Bool {
  every day: Day {
    db.planned.row(day) == was.planned.row(day) or (was.planned.row(day) is none and days.has(day))
  }
}

// Each day that has been given this dish is far from every other serving, for everyone expected.
pub spec fn is_spread_out(db: State, was: State, today: Day, dish_id: Str, rest: Int) -> Bool {
  every person: Text {
    every day: Day {
      every served: Day {
        if was.planned.row(day) is none
            and will_eat(db, today, person, dish_id, day)
            and served != day
            and has_serving(db, today, person, dish_id, served) {
          is_far(served, day, rest)
        }
      }
    }
  }
}

// This dish is only too soon where it already was, and for the same people.
pub spec fn harms_nobody(db: State, was: State, today: Day, dish_id: Str, rest: Int) -> Bool {
  every person: Text {
    every day: Day {
      if is_too_soon(db, today, person, dish_id, rest, day) {
        is_too_soon(was, today, person, dish_id, rest, day)
      }
    }
  }
}

// `was` is filled, and then loses its past days to become `db`. Those were never servings.
pub proof fn the_past_makes_no_difference(
  db: State,
  filled: State,
  was: State,
  today: Day,
  dish_id: Str,
  rest: Int,
) {
  require identical(filled, State { ..was, planned: filled.planned })
  require every day: Day {
    was.planned.row(day) is none or filled.planned.row(day) == was.planned.row(day)
  }

  require is_spread_out(filled, was, today, dish_id, rest)
  require schedule.only_the_plan_differs(db, filled)
  require every day: Day {
    day < today or db.planned.row(day) == filled.planned.row(day)
  }

  require every person: Text {
    every day: Day {
      day < today or db.expected.row((person, day)) == filled.expected.row((person, day))
    }
  }

  claim harms_nobody(db, was, today, dish_id, rest)
}
