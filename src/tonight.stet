// Tonight's advice, for the crew who are ticked as aboard.
import time
import server/backend { Now, User }
import ./access
import ./advice { Verdict }
import ./reports { Appetite, Summary }
import ./ship_time
import ./state { State }
import ./track_record { TrackRecord }

// `appetites` has those aboard, starting with whoever had the dish last.
pub data Candidate { dish: Summary, verdict: Verdict, appetites: List<Appetite> }
pub data Served { key id: Text, dish: Text }

// `candidates` has the best liked first.
pub data Outlook { today: time.Date, served_today: List<Served>, candidates: List<Candidate> }

export query outlook(_user: User, db: State, now: Now) -> Outlook {
  today = ship_time.today(now)
  served_today = db.dinners
    .all_with_key(it => it.date, today)
    .to_list()
    .map(((id, dinner)) => Served { id, dish: access.dish(db, dinner.dish_id).name })
  Outlook { today, served_today, candidates: candidates(db, today) }
}

fn candidates(db: State, today: time.Date) -> List<Candidate> {
  aboard = db.crew.all().keys().filter(id => access.crew_member(db, id).status is :aboard)
  if aboard.is_empty() { return [] }

  var found = List<Candidate>()
  for (id, dish) in db.dishes.all().to_list() {
    if dish.is_retired { continue }
    record = TrackRecord(db, id)
    found.push(Candidate {
      dish: Summary(dish, record),
      verdict: advice.verdict(record, aboard, today.day_number()),
      appetites: reports.appetites(db, record, aboard, today),
    })
  }

  found.sorted_by(it => (-(it.dish.liking?.tenths else 0), it.dish.name[..]))
}
