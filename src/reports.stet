// What the app has learned about each dish.
import time
import extra/text_order
import server/backend { Now, User }
import ../share/rest { Rest }
import ../share/scores { Average }
import ./access
import ./advice
import ./curve { Point }
import ./ship_time
import ./state { Dish, DishName, State }
import ./track_record { TrackRecord }

pub data Summary {
  key id: Text,
  name: DishName,
  is_retired: Bool,
  times_served: Int,
  last_served: time.Date?,
  liking: Average?,
  rest: Rest,
}

pub fn Summary.new(dish: Dish, record: TrackRecord) -> Summary {
  Summary {
    id: record.dish_id,
    name: dish.name,
    is_retired: dish.is_retired,
    times_served: record.dinners.size,
    last_served: record.dinners.first()?.date,
    liking: record.liking,
    rest: record.rest,
  }
}

export query list(_user: User, db: State) -> List<Summary> {
  db.dishes.all().to_list().map(((id, dish)) => Summary(dish, TrackRecord(db, id)))
}

// How ready one person is to see a dish again. `days_since` is none if they've never had it.
pub data Appetite { key id: Text, name: Text, is_aboard: Bool, days_since: Int?, days_to_wait: Int }

// Starts with whoever had the dish last.
pub fn appetites(
  db: State,
  record: TrackRecord,
  people: [Text],
  today: time.Date,
) -> List<Appetite> {
  found = people.map(id => {
    member = access.crew_member(db, id)
    Appetite {
      id,
      name: member.name,
      is_aboard: member.status is :aboard,
      days_since: advice.days_since(record, id, today.day_number()),
      days_to_wait: advice.days_to_wait(record, id, today.day_number()),
    }
  })

  found.sorted_by(it => (it.days_since else Int.max_value(), text_order.sort_key(it.name)))
}

pub data Report {
  dish: Summary,
  points: List<Point>,
  appetites: List<Appetite>,
  remarks: List<Remark>,
}

export query one(user: User, db: State, now: Now, id: Text) -> Report {
  (dish, record) = (access.dish(db, id), TrackRecord(db, id))
  people = db.crew.all().keys().filter(person => access.crew_member(db, person).status is not :left)
  Report {
    dish: Summary(dish, record),
    points: curve.points(record.tastings, record.rest),
    appetites: appetites(db, record, people, ship_time.today(now)),
    remarks: latest_remarks(user, db, id),
  }
}

// A note that came with a rating.
pub data Remark { key id: (Text, Text), date: time.Date, author: Text, score: Int, note: Text }

const remarks_shown = 5

// The latest notes about a dish that this user may read.
fn latest_remarks(user: User, db: State, dish_id: Str) -> List<Remark> {
  var remarks = List<Remark>()
  for (id, dinner) in db.dinners_of(dish_id) {
    for diner in dinner.diners {
      rating = access.rating_of(db, user, id, diner) else continue
      if rating.note.is_blank() { continue }
      author = access.crew_member(db, diner).name
      remarks.push(Remark {
        id: (id, diner),
        date: dinner.date,
        author,
        score: rating.score,
        note: rating.note,
      })

      if remarks.size == remarks_shown { return remarks }
    }
  }

  remarks
}
