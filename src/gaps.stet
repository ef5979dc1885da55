// How long it has been since someone had a dish. Only their own servings count.
import time
import ./state { Dinner, State }

// Days are numbered here, so that they can be subtracted.
pub type Day = time.DayNumber

pub spec fn ate(dinner: Dinner, person: Str, dish_id: Str) -> Bool {
  dinner.dish_id == dish_id and dinner.diners.has(person)
}

// Returns the last day before `before` on which this person ate the dish. The log may be in any
// order, and is quickest with the newest first.
pub fn last_serving(log: [Dinner], person: Str, dish_id: Str, before: Int) -> Day? {
  // It's a day on which they did eat it.
  claim if result is some(day) {
    day < before and any dinner in log {
      ate(dinner, person, dish_id) and dinner.date.day_number() == day
    }
  }

  // They haven't eaten it since.
  claim every dinner in log {
    if ate(dinner, person, dish_id) and dinner.date.day_number() < before {
      result is some(day) and dinner.date.day_number() <= day
    }
  }

  var latest: Day? = none
  for dinner in log {
    day = dinner.date.day_number()
    if day >= before or (latest is some(found) and day <= found) { continue }
    if dinner.dish_id == dish_id and dinner.diners.has(person) { latest = day }
  }

  latest
}

// Returns the days between this dinner and the person's previous serving of its dish, or none if
// it was their first.
pub fn gap_before(log: [Dinner], person: Str, dinner: Dinner) -> Int? {
  claim match last_serving(log, person, dinner.dish_id, dinner.date.day_number()) {
    some(previous) =>
      result is some(gap) and gap >= 1 and previous + gap == dinner.date.day_number()
    none => result is none
  }

  day: Int = dinner.date.day_number()
  day - (try last_serving(log, person, dinner.dish_id, day))
}

// Two logs that agree on the dinners that someone ate give them the same gaps, whatever was served
// while they were ashore.
pub proof fn dinners_ashore_never_count(
  log: [Dinner],
  other_log: [Dinner],
  person: Str,
  repeat: Dinner,
) {
  require every dinner in log {
    if dinner.diners.has(person) {
      any same in other_log { identical(same, dinner) }
    }
  }

  require every dinner in other_log {
    if dinner.diners.has(person) {
      any same in log { identical(same, dinner) }
    }
  }

  claim gap_before(log, person, repeat) == gap_before(other_log, person, repeat)
}

// The same gap, worked out the slow way from all the dinners that are saved.
pub spec fn own_gap(db: State, person: Str, repeat: Dinner) -> Int? {
  opaque
  least(days_since_servings(db, person, repeat))
}

spec fn least(numbers: [Int]) -> Int? {
  claim every number in numbers { result is some(found) and found <= number }
  claim if result is some(found) {
    any number in numbers { number == found }
  }

  last = numbers.last() else return none
  min(last, least(numbers[..numbers.size - 1]) else last)
}

spec fn days_since_servings(db: State, person: Str, repeat: Dinner) -> [Int] {
  db.dinners.entries()
    .filter(
      ((_, dinner)) => ate(dinner, person, repeat.dish_id)
        and dinner.date.day_number() < repeat.date.day_number()
    )
    .map(((_, dinner)) => Int(repeat.date.day_number()) - dinner.date.day_number())
}

// Whether `log` has just the saved dinners of this dish.
pub spec fn has_dinners_of(log: [Dinner], db: State, dish_id: Str) -> Bool {
  (every dinner in log {
    any id: Text { identical(db.dinners.row(id), some(dinner)) }
  })
    and every id: Text {
      if db.dinners.row(id) is some(dinner) and dinner.dish_id == dish_id {
        any same in log { identical(same, dinner) }
      }
    }
}

pub proof fn one_dish_is_enough(db: State, log: [Dinner], person: Str, repeat: Dinner) {
  require has_dinners_of(log, db, repeat.dish_id)

  claim gap_before(log, person, repeat) == own_gap(db, person, repeat)

  spec all = days_since_servings(db, person, repeat)
  prove every days in all { gap_before(log, person, repeat) is some(gap) and gap <= days }
}
