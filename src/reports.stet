// What the app has learned about each dish.
import time
import server/backend { User }
import ../share/rest { Rest }
import ../share/scores { Average }
import ./state { Dish, DishName, State }
import ./track_record { TrackRecord }

pub data Summary {
  key id: Text,
  name: DishName,
  is_retired: Bool,
  times_served: Int,
  last_served: time.Date?,
  liking: Average?,
  rest: Rest,
}

pub fn Summary.new(id: Str, dish: Dish, record: TrackRecord) -> Summary {
  Summary {
    id,
    name: dish.name,
    is_retired: dish.is_retired,
    times_served: record.dinners.size,
    last_served: record.dinners.first()?.date,
    liking: record.liking,
    rest: record.rest,
  }
}

export query list(_user: User, db: State) -> List<Summary> {
  db.dishes.all().to_list().map(((id, dish)) => Summary(id, dish, TrackRecord(db, id)))
}
