// Rating the dinners that you ate.
import calls { Seen }
import time
import server/backend { Now, Tx, User }
import server/private_rows { Private }
import ../share/scores { Score }
import ./access
import ./ship_time
import ./state { Note, Rating, State }

// `dish_id` is the dish that the diner was shown, in case a cook has corrected it since.
export mutation rate(
  edit db: State,
  edit tx: Tx,
  id: Text,
  dish_id: Seen<Text>,
  score: Score,
  note: Note,
) {
  // What's saved is what the diner said.
  claim if succeeds {
    identical(db.ratings.row((id, tx.user_id)), some(Private(tx.user_id, Rating { score, note })))
  }

  dinner = access.dinner_to_rate(db, tx.user_id, id)
  dish_id.check_unchanged(dinner.dish_id)
  db.ratings.insert((id, tx.user_id), Private(tx.user_id, Rating { score, note }))
}

pub data Unrated { key id: Text, date: time.Date, dish_id: Text, dish: Text }

// People are only reminded of dinners that they're likely to remember.
const reminder_days = 14

// The user's recent dinners that they haven't rated, newest first.
export query waiting(user: User, db: State, now: Now) -> List<Unrated> {
  since = ship_time.today(now).plus_days(-reminder_days) else panic("the clock is far off")
  recent = db.dinners.all_by(it => it.date).from(since).reversed().to_list()
  recent.filter(((id, _)) => access.may_rate(db, user, id)).map(((id, dinner)) => Unrated {
    id,
    date: dinner.date,
    dish_id: dinner.dish_id,
    dish: access.dish(db, dinner.dish_id).name,
  })
}
