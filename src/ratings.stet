// Rating the dinners that you ate.
import calls { Seen }
import server/backend { Tx }
import server/private_rows { Private }
import ../share/scores { Score }
import ./access
import ./state { Note, Rating, State }

// `dish_id` is the dish that the diner was shown, in case a cook has corrected it since.
export mutation rate(
  edit db: State,
  edit tx: Tx,
  id: Text,
  dish_id: Seen<Text>,
  score: Score,
  note: Note,
) {
  dinner = access.dinner_to_rate(db, tx.user_id, id)
  dish_id.check_unchanged(dinner.dish_id)
  db.ratings.insert((id, tx.user_id), Private(tx.user_id, Rating { score, note }))
}
