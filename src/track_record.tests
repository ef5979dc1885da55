// The log here is so long that work which grows with its square goes over a test's time limit.
import server/private_rows { Private }
import ./ferry { days_ago }
import ./state { Rating }

const century = 36_500

// Potatoes come with every dinner. `diners_on` says who was there, and they all rate them.
fn potatoes_daily(diners_on: fn(Int) -> List<Int>) -> State {
  var db = State {}
  for day in 0..century {
    (id, diners) = ("dinner {day}", diners_on(day).map(person => "diner {person}"))
    db.dinners.insert(id, Dinner { date: days_ago(century - day), dish_id: "potatoes", diners })
    for diner in diners {
      db.ratings.insert((id, diner), Private(diner, Rating { score: 4, note: "" }))
    }
  }

  db
}

test "a dish that's served every day is quick to learn from" {
  db = potatoes_daily(day => List.filled_by(4, seat => day / 14 % 2 * 4 + seat))
  record = TrackRecord(db, "potatoes")
  expect record.rest == :holds_up(1) and record.tastings.size == 4 * century
}

// A crew has `size` people, and each day the next of them eats. A crew that never comes round again
// has only first servings, for which a search back through the log finds nothing.
test "each gap is found quickly, however long ago its diner last ate" {
  size = each(1, 30, 10_000, century)
  record = TrackRecord(potatoes_daily(day => [day % size, size + day % size]), "potatoes")
  expect record.tastings.count(it => it.gap is none) == 2 * size
  expect record.tastings.count(it => it.gap == size) == 2 * (century - size)
}
