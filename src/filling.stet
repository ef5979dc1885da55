// Chooses dishes for the plan's empty days.
import time
import extra/text_order
import ./access
import ./advice
import ./gaps { Day }
import ./schedule
import ./state { State }
import ./track_record { TrackRecord }

// Even a dish that's fine after a day isn't brought back sooner than this.
const least_gap = 3

// Any serving that's further away than this is as good as none.
const far_enough = 14

// How many days got a dish, and which stayed empty.
pub data Filled {
  count: Int = 0,
  without_dish: List<time.Date> = [],
  without_people: List<time.Date> = [],
}

pub fn fill(edit db: State, today: Day, days: [Day]) -> Filled {
  liked = well_liked(db)
  var filled = Filled {}
  for day in days {
    if db.planned.has(day) or schedule.is_served(db, today, day) { continue }
    people = schedule.expected_on(db, today, day)
    if people.is_empty() {
      filled.without_people.push(time.Date.from_day_number(day))
    } else if choose(db, today, liked, people, day) is some(dish_id) {
      db.planned.put(day, dish_id)
      filled.count += 1
    } else {
      filled.without_dish.push(time.Date.from_day_number(day))
    }
  }

  filled
}

// The well-liked dishes on the menu, best liked first and then by name.
fn well_liked(db: State) -> List<TrackRecord> {
  db.dishes.all()
    .keys()
    .filter(id => not access.dish(db, id).is_retired)
    .map(id => TrackRecord(db, id))
    .filter(record => record.liking is some(liking) and liking.tenths >= advice.well_liked_tenths)
    .sorted_by(
      it => (-(it.liking?.tenths else 0), text_order.sort_key(access.dish(db, it.dish_id).name))
    )
}

// Of equally good dishes, this takes the first.
fn choose(db: State, today: Day, liked: [TrackRecord], people: [Text], day: Day) -> Text? {
  var best: Text? = none, best_gap = 0
  for record in liked {
    gaps = schedule.servings(db, today, record, people).map(served => (Int(served) - day).abs())
    if gaps.any(gap => gap < max(least_gap, record.rest.days())) { continue }
    nearest = min(gaps.min() else far_enough, far_enough)
    if nearest > best_gap { (best, best_gap) = (some(copy record.dish_id), nearest) }
  }

  best
}
