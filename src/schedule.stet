// What the plan's saved rows mean on a given day.
import calls
import time
import ./gaps { ate, Day }
import ./runs { Run }
import ./state { days_ahead, State }
import ./track_record { TrackRecord }

pub fn whole_plan(today: time.Date) -> Run {
  Run { first: today, last: today.plus_days(days_ahead) else panic("the clock is far off") }
}

// Returns the run's days in order, or refuses it if it isn't all in the plan.
pub fn days_in_plan(run: Run, today: Day) -> List<Day> {
  claim succeeds == (today <= run.first.day_number() <= run.last.day_number() <= today + 27)
  claim if succeeds {
    every day: Day {
      result.has(day) == (run.first.day_number() <= day <= run.last.day_number())
    }
  }

  (first, last) = (day_in_plan(run.first, today), day_in_plan(run.last, today))
  run.check_is_forwards()
  List.filled_by(last - first + 1, at => Day(first + at))
}

pub fn day_in_plan(date: time.Date, today: Day) -> Day {
  day = date.day_number()
  if day < today {
    fail calls.invalid("That day has passed. The plan begins today.")
  }

  if day > today + days_ahead {
    fail calls.invalid("The plan only goes {days_ahead} days ahead.")
  }

  day
}

// Today goes by the ticks, whatever list it had before it came.
pub fn is_expected(db: State, today: Day, day: Day, person: Str) -> Bool {
  member = db.crew.get(person) else return false
  if day == today { member.status is :aboard } else { db.expected.has((person, day)) }
}

// For today, these are the people whom Tonight advises for.
pub fn expected_on(db: State, today: Day, day: Day) -> List<Text> {
  claim every person: Text { result.has(person) == is_expected(db, today, day, person) }

  db.crew.all().keys().filter(person => is_expected(db, today, day, person))
}

// Any dinner that's logged for today takes the place of today's planned dish.
pub fn is_served(db: State, today: Day, day: Day) -> Bool {
  claim result == (day == today and any id: Text { db.dinners.row(id)?.date.day_number() == today })

  day == today and db.dinners.count_by(it => it.date, time.Date.from_day_number(today)) > 0
}

// Returns the id of the day's planned dish, if it has one that counts.
pub fn dish_on(db: State, today: Day, day: Day) -> Text? {
  if day < today or is_served(db, today, day) { none } else { db.planned.get(day) }
}

// The days on which any of these people ate the dish, or is expected to, in no order.
pub fn servings(db: State, today: Day, record: TrackRecord, people: [Text]) -> List<Day> {
  proved require is_record_of(record, db)
  claim every day: Day {
    result.has(day) == any person in people { has_serving(db, today, person, record.dish_id, day) }
  }

  eaten = record.dinners
    .filter(dinner => people.any(person => dinner.diners.has(person)))
    .map(dinner => dinner.date.day_number())
  planned = db.planned.all().keys().filter(day => {
    dish_on(db, today, day) == record.dish_id
      and people.any(person => is_expected(db, today, day, person))
  })

  eaten + planned
}

// If the dish is too soon for this person on this day, returns the day when their rest ends.
pub fn too_soon_until(db: State, today: Day, record: TrackRecord, person: Str, day: Day) -> Int? {
  proved require is_record_of(record, db)
  claim (result is not none)
    == has_served_within(db, today, person, record.dish_id, record.rest.days(), day)

  last = try servings(db, today, record, [person]).filter(served => served < day).max()
  ends = Int(last) + record.rest.days()
  if day < ends { ends } else { none }
}

// Nothing reads the days that have passed, so this only frees their room.
pub fn drop_past(edit db: State, today: Day) {
  claim only_the_plan_differs(db, old db)
  claim every day: Day {
    db.planned.row(day) == if day < today { none } else { (old db).planned.row(day) }
  }

  claim every person: Text {
    every day: Day {
      db.expected.row((person, day))
        == if day < today { none } else { (old db).expected.row((person, day)) }
    }
  }

  for day in db.planned.all().keys() {
    if day < today { db.planned.remove(day) }
  }

  for (id, day) in db.expected.all().keys() {
    if day < today { db.expected.remove((id, day)) }
  }
}

// ## What the plan's claims mean, in terms of the saved rows

pub spec fn only_the_plan_differs(db: State, was: State) -> Bool {
  identical(db, State { ..was, planned: db.planned, expected: db.expected })
}

// The record has all the saved dinners of its dish, and no others.
pub spec fn is_record_of(record: TrackRecord, db: State) -> Bool {
  gaps.has_dinners_of(record.dinners, db, record.dish_id)
    and every dinner in record.dinners { dinner.dish_id == record.dish_id }
}

pub spec fn is_current(record: TrackRecord, db: State) -> Bool {
  is_record_of(record, db)
    and if TrackRecord(db, record.dish_id) returns fresh { fresh.rest == record.rest }
}

spec fn has_eaten(db: State, person: Str, dish_id: Str, day: Day) -> Bool {
  any id: Text {
    db.dinners.row(id) is some(dinner)
      and ate(dinner, person, dish_id)
      and dinner.date.day_number() == day
  }
}

pub spec fn will_eat(db: State, today: Day, person: Str, dish_id: Str, day: Day) -> Bool {
  dish_on(db, today, day) == dish_id and is_expected(db, today, day, person)
}

pub spec fn has_serving(db: State, today: Day, person: Str, dish_id: Str, day: Day) -> Bool {
  has_eaten(db, person, dish_id, day) or will_eat(db, today, person, dish_id, day)
}

// They have a serving of the dish fewer than `rest` days before this one.
pub spec fn has_served_within(
  db: State,
  today: Day,
  person: Str,
  dish_id: Str,
  rest: Int,
  day: Day,
) -> Bool {
  any served: Day {
    has_serving(db, today, person, dish_id, served) and 0 < day - served < rest
  }
}

pub spec fn is_too_soon(
  db: State,
  today: Day,
  person: Str,
  dish_id: Str,
  rest: Int,
  day: Day,
) -> Bool {
  will_eat(db, today, person, dish_id, day)
    and has_served_within(db, today, person, dish_id, rest, day)
}
