// The plan for today and the days ahead, which everyone reads and only cooks change.
import calls { Edit }
import time
import extra/text_order
import server/backend { Now, Staff, Tx, User }
import ./access
import ./filling { Filled }
import ./gaps { Day }
import ./runs { Run }
import ./schedule { is_current, is_too_soon }
import ./ship_time
import ./state { State }
import ./tonight { Served }
import ./track_record { TrackRecord }

pub data Guest { key id: Text, name: Text }
pub data MenuItem { key id: Text, name: Text, is_retired: Bool }

// Whom a planned dish is too soon for, and when the last of their rests ends.
pub data Warning { people: List<Guest>, until: time.Date }
pub data Planned { dish: MenuItem, warning: Warning? }

// Only today can have anything in `served`, and then nothing is `planned`.
pub data PlanDay {
  key date: time.Date,
  expected: List<Guest>,
  planned: Planned?,
  served: List<Served>,
}

// Starts with today.
export query days(_user: User, db: State, now: Now) -> List<PlanDay> {
  claim if succeeds {
    every row in result {
      is_sound(row.planned, db, ship_time.today(now).day_number(), row.date.day_number())
    }
  }

  date = ship_time.today(now)
  today = date.day_number()
  var found = List<PlanDay>(), records = Map<Text, TrackRecord>()
  for day in schedule.days_in_plan(schedule.whole_plan(date), today) {
    invariant every row in found { is_sound(row.planned, db, today, row.date.day_number()) }
    invariant every id, record in records { record.dish_id == id and is_current(record, db) }

    var planned: Planned? = none
    if schedule.dish_on(db, today, day) is some(id) {
      if not records.has(id) { records[id] = TrackRecord(db, id) }
      planned = planned_on(db, today, records[id], day)
    }

    found.push(PlanDay {
      date: time.Date.from_day_number(day),
      expected: guests(db, schedule.expected_on(db, today, day)),
      planned,
      served: if day == today { tonight.served_on(db, date) } else { [] },
    })
  }

  found
}

export query for_today(_user: User, db: State, now: Now) -> Planned? {
  spec day = ship_time.today(now).day_number()
  claim if succeeds { is_sound(result, db, day, day) }

  today = ship_time.today(now).day_number()
  id = try schedule.dish_on(db, today, today)
  planned_on(db, today, TrackRecord(db, id), today)
}

fn planned_on(db: State, today: Day, record: TrackRecord, day: Day) -> Planned {
  proved require is_current(record, db) and schedule.dish_on(db, today, day) == record.dish_id
  claim if succeeds { is_sound(result, db, today, day) }

  Planned { dish: menu_item(db, record.dish_id), warning: warning(db, today, record, day) }
}

fn warning(db: State, today: Day, record: TrackRecord, day: Day) -> Warning? {
  proved require is_current(record, db) and schedule.dish_on(db, today, day) == record.dish_id
  claim if succeeds {
    names_just_those(result, db, today, record.dish_id, record.rest.days(), day)
  }

  var people = List<Text>(), until: Int = day
  expected = schedule.expected_on(db, today, day)
  for at, person in expected {
    invariant every other: Text {
      people.has(other)
        == (expected[..at].has(other)
          and is_too_soon(db, today, other, record.dish_id, record.rest.days(), day))
    }

    ends = schedule.too_soon_until(db, today, record, person, day) else continue
    people.push(person)
    until = max(until, ends)
  }

  if people.is_empty() { return none }
  Warning { people: guests(db, people), until: time.Date.from_day_number(Day(until)) }
}

// This includes the retired dishes, since one may still be planned.
export query menu(_user: User, db: State) -> List<MenuItem> {
  db.dishes.all().keys().map(id => menu_item(db, id)).sorted_by(it => text_order.sort_key(it.name))
}

fn menu_item(db: State, id: Str) -> MenuItem {
  dish = access.dish(db, id)
  MenuItem { id, name: dish.name, is_retired: dish.is_retired }
}

fn guests(db: State, people: [Text]) -> List<Guest> {
  claim if succeeds {
    every person: Text {
      people.has(person) == any guest in result { guest.id == person }
    }
  }

  people
    .map(id => Guest { id, name: access.crew_member(db, id).name })
    .sorted_by(guest => text_order.sort_key(guest.name))
}

// Replaces the list of each day in the run.
export mutation set_expected(
  _cook: Staff,
  edit db: State,
  edit tx: Tx,
  people: List<Text>,
  run: Run,
) {
  claim schedule.only_the_plan_differs(db, old db)

  today = ship_time.today(tx.now).day_number()
  chosen = schedule.days_in_plan(run, today)
  if chosen.has(today) {
    fail calls.invalid("Today goes by who is ticked aboard, so its list can't be set.")
  }

  for id in people {
    member = access.crew_member(db, id)
    if member.status is :left { fail calls.invalid("{member.name} has left the crew.") }
  }

  schedule.drop_past(edit db, today)
  for id in db.crew.all().keys() {
    // For the rule about lists: only the run's days gain anyone.
    invariant every key: (Text, Day) {
      db.expected.row(key) is none or (old db).expected.row(key) is not none or chosen.has(key.1)
    }

    for day in chosen {
      if people.has(id) { db.expected.put((id, day), ()) } else { db.expected.remove((id, day)) }
    }
  }
}

// Sets, changes or clears a day's dish, which is given by its id.
export mutation set_dish(
  _cook: Staff,
  edit db: State,
  edit tx: Tx,
  date: time.Date,
  change: Edit<Text?>,
) -> Text? {
  claim schedule.only_the_plan_differs(db, old db)

  today = ship_time.today(tx.now).day_number()
  day = schedule.day_in_plan(date, today)
  if schedule.is_served(db, today, day) {
    fail calls.invalid("Today's dinner has been logged, so its plan can't be changed.")
  }

  chosen = change.over(db.planned.get(day))
  schedule.drop_past(edit db, today)
  if chosen is some(id) {
    dish = access.dish(db, id)
    if dish.is_retired {
      fail calls.invalid("{dish.name} is retired, so it can't be planned.")
    }

    db.planned.put(day, id)
  } else {
    db.planned.remove(day)
  }

  chosen
}

export mutation fill(_cook: Staff, edit db: State, edit tx: Tx, run: Run) -> Filled {
  spec start = ship_time.today((old tx).now).day_number()
  claim schedule.only_the_plan_differs(db, old db)

  // No dish is replaced, whoever planned it.
  claim every day: Day {
    if day >= start and (old db).planned.row(day) is some(dish_id) {
      db.planned.row(day) == dish_id
    }
  }

  // No day is too soon for anyone unless it already was, whether it's filled now or not.
  claim if succeeds {
    every dish_id: Text {
      if TrackRecord(old db, dish_id) returns record {
        filling.harms_nobody(db, old db, start, dish_id, record.rest.days())
      }
    }
  }

  today = ship_time.today(tx.now).day_number()
  chosen = schedule.days_in_plan(run, today)
  filled = filling.fill(edit db, today, chosen)
  spec with_past = db
  schedule.drop_past(edit db, today)
  prove every dish_id: Text {
    if TrackRecord(old db, dish_id) returns record {
      filling.harms_nobody(db, old db, today, dish_id, record.rest.days())
    }
  } by {
    if TrackRecord(old db, dish_id) returns record {
      filling.the_past_makes_no_difference(
        db,
        with_past,
        old db,
        today,
        dish_id,
        record.rest.days(),
      )
    }
  }

  filled
}

// ## What the claims above mean

spec fn is_sound(shown: Planned?, db: State, today: Day, day: Day) -> Bool {
  opaque
  shown?.dish.id == schedule.dish_on(db, today, day)
    and if shown is some(planned) and TrackRecord(db, planned.dish.id) returns record {
      names_just_those(planned.warning, db, today, planned.dish.id, record.rest.days(), day)
    }
}

spec fn names_just_those(
  shown: Warning?,
  db: State,
  today: Day,
  dish_id: Str,
  rest: Int,
  day: Day,
) -> Bool {
  shown?.people.size != 0 and every person: Text {
    is_too_soon(db, today, person, dish_id, rest, day)
      == (shown is some(warned) and any guest in warned.people { guest.id == person })
  }
}
