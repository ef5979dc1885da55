// Reading the log of dinners.
import time
import server/backend { User }
import ../share/scores { Score }
import ./access
import ./gaps
import ./state { Dinner, Rating, State }

pub data Opinion { score: Score, note: Text }

fn Opinion.new(rating: Rating) -> Opinion { Opinion { score: rating.score, note: rating.note } }

// One person's place at a dinner. `rating` is none if there isn't one, or if the user may not see
// it.
pub data Place { key id: Text, name: Text, gap: Int?, rating: Opinion? }

pub data Entry { id: Text, date: time.Date, dish_id: Text, dish: Text, places: List<Place> }

export query entry(user: User, db: State, id: Text) -> Entry {
  dinner = access.dinner(db, id)
  log = db.dinners_of(dinner.dish_id)
  Entry {
    id,
    date: dinner.date,
    dish_id: dinner.dish_id,
    dish: access.dish(db, dinner.dish_id).name,
    places: dinner.diners.map(diner => Place {
      id: diner,
      name: access.crew_member(db, diner).name,
      gap: gaps.gap_before(log, diner, dinner),
      rating: access.rating_of(db, user, id, diner).map(rating => Opinion(rating)),
    }),
  }
}
