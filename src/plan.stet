// The plan for today and the days ahead, which everyone reads and only cooks change.
import calls { Edit }
import time
import extra/text_order
import server/backend { Now, Staff, Tx, User }
import ./access
import ./filling { Filled }
import ./gaps { Day }
import ./schedule
import ./ship_time
import ./state { State }
import ./tonight { Served }
import ./track_record { TrackRecord }

pub type Run = schedule.Run

pub data Guest { key id: Text, name: Text }
pub data MenuItem { key id: Text, name: Text, is_retired: Bool }

// Whom a planned dish is too soon for, and when the last of their rests ends.
pub data Warning { people: List<Guest>, until: time.Date }
pub data Planned { dish: MenuItem, warning: Warning? }

// Only today can have anything in `served`, and then nothing is `planned`.
pub data PlanDay {
  key date: time.Date,
  expected: List<Guest>,
  planned: Planned?,
  served: List<Served>,
}

// Starts with today.
export query days(_user: User, db: State, now: Now) -> List<PlanDay> {
  date = ship_time.today(now)
  today = date.day_number()
  var found = List<PlanDay>(), records = Map<Text, TrackRecord>()
  for day in schedule.whole_plan(date).days(today) {
    var planned: Planned? = none
    if schedule.dish_on(db, today, day) is some(id) {
      if not records.has(id) { records[id] = TrackRecord(db, id) }
      planned = Planned { dish: menu_item(db, id), warning: warning(db, today, records[id], day) }
    }

    found.push(PlanDay {
      date: time.Date.from_day_number(day),
      expected: guests(db, schedule.expected_on(db, today, day)),
      planned,
      served: if day == today { tonight.served_on(db, date) } else { [] },
    })
  }

  found
}

export query for_today(_user: User, db: State, now: Now) -> Planned? {
  today = ship_time.today(now).day_number()
  id = try schedule.dish_on(db, today, today)
  Planned { dish: menu_item(db, id), warning: warning(db, today, TrackRecord(db, id), today) }
}

fn warning(db: State, today: Day, record: TrackRecord, day: Day) -> Warning? {
  var people = List<Text>(), until: Int = day
  for person in schedule.expected_on(db, today, day) {
    ends = schedule.too_soon_until(db, today, record, person, day) else continue
    people.push(person)
    until = max(until, ends)
  }

  if people.is_empty() { return none }
  Warning { people: guests(db, people), until: time.Date.from_day_number(Day(until)) }
}

// This includes the retired dishes, since one may still be planned.
export query menu(_user: User, db: State) -> List<MenuItem> {
  db.dishes.all().keys().map(id => menu_item(db, id)).sorted_by(it => text_order.sort_key(it.name))
}

fn menu_item(db: State, id: Str) -> MenuItem {
  dish = access.dish(db, id)
  MenuItem { id, name: dish.name, is_retired: dish.is_retired }
}

fn guests(db: State, people: [Text]) -> List<Guest> {
  people
    .map(id => Guest { id, name: access.crew_member(db, id).name })
    .sorted_by(guest => text_order.sort_key(guest.name))
}

// Replaces the list of each day in the run.
export mutation set_expected(
  _cook: Staff,
  edit db: State,
  edit tx: Tx,
  people: List<Text>,
  run: Run,
) {
  today = ship_time.today(tx.now).day_number()
  chosen = run.days(today)
  if chosen.has(today) {
    fail calls.invalid("Today goes by who is ticked aboard, so its list can't be set.")
  }

  for id in people {
    member = access.crew_member(db, id)
    if member.status is :left { fail calls.invalid("{member.name} has left the crew.") }
  }

  schedule.drop_past(edit db, today)
  for id in db.crew.all().keys() {
    for day in chosen {
      if people.has(id) { db.expected.put((id, day), ()) } else { db.expected.remove((id, day)) }
    }
  }
}

// Sets, changes or clears a day's dish, which is given by its id.
export mutation set_dish(
  _cook: Staff,
  edit db: State,
  edit tx: Tx,
  date: time.Date,
  change: Edit<Text?>,
) -> Text? {
  today = ship_time.today(tx.now).day_number()
  day = schedule.day_in_plan(date, today)
  if schedule.is_served(db, today, day) {
    fail calls.invalid("Today's dinner has been logged, so its plan can't be changed.")
  }

  chosen = change.over(db.planned.get(day))
  schedule.drop_past(edit db, today)
  if chosen is some(id) {
    dish = access.dish(db, id)
    if dish.is_retired {
      fail calls.invalid("{dish.name} is retired, so it can't be planned.")
    }

    db.planned.put(day, id)
  } else {
    db.planned.remove(day)
  }

  chosen
}

export mutation fill(_cook: Staff, edit db: State, edit tx: Tx, run: Run) -> Filled {
  today = ship_time.today(tx.now).day_number()
  chosen = run.days(today)
  schedule.drop_past(edit db, today)
  filling.fill(edit db, today, chosen)
}
