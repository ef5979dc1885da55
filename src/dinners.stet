// Logging, correcting and deleting dinners, which only cooks do.
import calls { Edit, Seen }
import time
import server/backend { Now, Staff, Tx }
import ./access
import ./dishes
import ./ship_time
import ./state { Diners, Dinner, DishName, State }

// What the cook fills in. A dish that isn't on the menu yet is added to it.
pub data Details { date: time.Date, dish: DishName, diners: Diners }

pub fn details_of(db: State, dinner: Dinner) -> Details {
  Details { date: dinner.date, dish: access.dish(db, dinner.dish_id).name, diners: dinner.diners }
}

export query today(_cook: Staff, now: Now) -> time.Date { ship_time.today(now) }

export query details(_cook: Staff, db: State, id: Text) -> Details {
  details_of(db, access.dinner(db, id))
}

export mutation log(_cook: Staff, edit db: State, edit tx: Tx, entered: Details) -> Text {
  id = tx.new_id()
  dinner = checked(edit db, edit tx, id, entered)
  db.dinners.insert(id, dinner)
  id
}

export mutation correct(
  _cook: Staff,
  edit db: State,
  edit tx: Tx,
  id: Text,
  change: Edit<Details>,
) -> Details {
  saved = access.dinner(db, id)
  entered = change.over(details_of(db, saved))
  dinner = checked(edit db, edit tx, id, entered)
  check_ratings_fit(db, id, saved, dinner)
  db.dinners.put(id, dinner)
  details_of(db, dinner)
}

// A correction mustn't move a rating to another dish, or leave out its author.
fn check_ratings_fit(db: State, id: Str, saved: Dinner, corrected: Dinner) {
  for diner in saved.diners {
    if not db.ratings.has((id, diner)) { continue }
    if corrected.dish_id != saved.dish_id {
      fail calls.invalid(
        "This dinner has been rated, so its dish can't be changed. Delete it and log it again."
      )
    }

    if not corrected.diners.has(diner) {
      name = access.crew_member(db, diner).name
      fail calls.invalid("{name} has rated this dinner, and has to stay on its list.")
    }
  }
}

// What a cook saw when they chose to delete a dinner.
pub data Deletion { id: Text, details: Details, rating_count: Int }

pub fn deletion_of(db: State, id: Str) -> Deletion {
  Deletion {
    id,
    details: details_of(db, access.dinner(db, id)),
    rating_count: db.ratings.count_under(id),
  }
}

export mutation delete(_cook: Staff, edit db: State, seen: Seen<Deletion>) {
  id = seen.value.id
  seen.check_unchanged(deletion_of(db, id))
  diners = access.dinner(db, id).diners
  for at, diner in diners {
    // For the rules about ratings: just this dinner's are removed.
    invariant every key: (Text, Text) {
      if key.0 == id and diners[..at].has(key.1) {
        db.ratings.row(key) is none
      } else {
        identical(db.ratings.row(key), (old db).ratings.row(key))
      }
    }

    db.ratings.remove((id, diner))
  }

  db.dinners.remove(id)
}

// Returns the dinner to save under `id`, or tells the cook what's wrong with it.
fn checked(edit db: State, edit tx: Tx, id: Str, entered: Details) -> Dinner {
  Details { date, dish, diners } = entered
  if date > ship_time.today(tx.now) {
    fail calls.invalid("That day hasn't come yet.", field: "date")
  }

  if not diners.all(diner => db.crew.has(diner)) {
    fail calls.invalid("Only the crew can be listed at a dinner.", field: "diners")
  }

  dish_id = dishes.find_or_add(edit db, edit tx, dish)
  if db.dinners.find(it => it.dish_and_date, (dish_id, date)) is some((other, _)) and other != id {
    fail calls.invalid("That dish is already logged for that day. Correct that dinner instead.")
  }

  Dinner { date, dish_id, diners }
}
