// The plan for today and the days ahead, which everyone reads and only cooks change.
import calls
import time
import extra/text_order
import server/backend { Now, Staff, Tx, User }
import ./access
import ./gaps { Day }
import ./schedule
import ./ship_time
import ./state { State }

pub type Run = schedule.Run

pub data Guest { key id: Text, name: Text }
pub data PlanDay { key date: time.Date, expected: List<Guest> }

// Starts with today.
export query days(_user: User, db: State, now: Now) -> List<PlanDay> {
  date = ship_time.today(now)
  today = date.day_number()
  schedule.whole_plan(date).days(today).map(day => PlanDay {
    date: time.Date.from_day_number(day),
    expected: guests(db, schedule.expected_on(db, today, day)),
  })
}

fn guests(db: State, people: [Text]) -> List<Guest> {
  people
    .map(id => Guest { id, name: access.crew_member(db, id).name })
    .sorted_by(guest => text_order.sort_key(guest.name))
}

// Replaces the list of each day in the run.
export mutation set_expected(
  _cook: Staff,
  edit db: State,
  edit tx: Tx,
  people: List<Text>,
  run: Run,
) {
  today = ship_time.today(tx.now).day_number()
  chosen = run.days(today)
  if chosen.has(today) {
    fail calls.invalid("Today goes by who is ticked aboard, so its list can't be set.")
  }

  for id in people {
    member = access.crew_member(db, id)
    if member.status is :left { fail calls.invalid("{member.name} has left the crew.") }
  }

  schedule.drop_past(edit db, today)
  for id in db.crew.all().keys() {
    for day in chosen {
      if people.has(id) { db.expected.put((id, day), ()) } else { db.expected.remove((id, day)) }
    }
  }
}
