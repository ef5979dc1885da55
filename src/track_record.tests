// The log here is so long that work which grows with its square goes over a test's time limit.
import server/private_rows { Private }
import ./ferry { days_ago }
import ./state { Rating }

const century = 36_500

// Potatoes come with every dinner. `diners_on` says who was there, and they all rate them.
fn potatoes_daily(diners_on: fn(Int) -> List<Int>) -> State {
  var db = State {}
  for day in 0..century {
    (id, diners) = ("dinner {day}", diners_on(day).map(person => "diner {person}"))
    db.dinners.insert(id, Dinner { date: days_ago(century - day), dish_id: "potatoes", diners })
    for diner in diners {
      db.ratings.insert((id, diner), Private(diner, Rating { score: 4, note: "" }))
    }
  }

  db
}

test "a dish that's served every day is quick to learn from" {
  db = potatoes_daily(day => List.filled_by(4, seat => day / 14 % 2 * 4 + seat))
  record = TrackRecord(db, "potatoes")
  expect record.rest == :holds_up(1) and record.tastings.size == 4 * century
}
