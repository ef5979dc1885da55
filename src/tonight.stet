// Tonight's advice, for the crew who are ticked as aboard.
import time
import server/backend { Now, User }
import ./access
import ./advice { Verdict }
import ./gaps
import ./reports { Appetite, Summary }
import ./schedule
import ./ship_time
import ./state { Dish, State }
import ./track_record { TrackRecord }

// `appetites` has those aboard, starting with whoever had the dish last.
pub data Candidate { dish: Summary, verdict: Verdict, appetites: List<Appetite> }
pub data Served { key id: Text, dish: Text }

// `candidates` has the best liked first.
pub data Outlook { today: time.Date, served_today: List<Served>, candidates: List<Candidate> }

export query outlook(_user: User, db: State, now: Now) -> Outlook {
  claim if succeeds { result.today == ship_time.today(now) }
  claim if succeeds {
    every candidate in result.candidates { candidate.is_sound(db, result.today) }
  }

  claim if succeeds {
    every id: Text {
      is_to_be_judged(db, id) == any candidate in result.candidates { candidate.dish.id == id }
    }
  }

  today = ship_time.today(now)
  Outlook { today, served_today: served_on(db, today), candidates: candidates(db, today) }
}

pub fn served_on(db: State, date: time.Date) -> List<Served> {
  db.dinners
    .all_with_key(it => it.date, date)
    .to_list()
    .map(((id, dinner)) => Served { id, dish: access.dish(db, dinner.dish_id).name })
}

fn candidates(db: State, today: time.Date) -> List<Candidate> {
  claim if succeeds {
    every candidate in result { candidate.is_sound(db, today) }
  }

  claim if succeeds {
    every id: Text {
      is_to_be_judged(db, id) == any candidate in result { candidate.dish.id == id }
    }
  }

  aboard = schedule.expected_on(db, today.day_number(), today.day_number())
  if aboard.is_empty() { return [] }

  var found = List<Candidate>()
  menu = db.dishes.all().to_list()
  prove is_aboard(db, aboard[0])
  for at, (id, dish) in menu {
    invariant every candidate in found {
      is_to_be_judged(db, candidate.dish.id) and candidate.is_sound(db, today)
    }

    invariant every earlier in menu[..at] {
      earlier.1.is_retired or any candidate in found { candidate.dish.id == earlier.0 }
    }

    if dish.is_retired { continue }
    found.push(judge(db, id, dish, aboard, today))
  }

  found.sorted_by(it => advice.best_liked_first(it.dish.liking, it.dish.name))
}

fn judge(db: State, id: Str, dish: Dish, aboard: [Text], today: time.Date) -> Candidate {
  proved require every person: Text { aboard.has(person) == is_aboard(db, person) }
  claim if succeeds { result.dish.id == id and result.is_sound(db, today) }

  record = TrackRecord(db, id)
  proof record_shows_if_recent(db, record, aboard, today.day_number())
  Candidate {
    dish: Summary(dish, record),
    verdict: advice.verdict(record, aboard, today.day_number()),
    appetites: reports.appetites(db, record, aboard, today),
  }
}

// ## What the claims above mean, in terms of the saved rows

spec fn is_aboard(db: State, person: Str) -> Bool {
  db.crew.row(person) is some(member) and member.status is :aboard
}

spec fn is_to_be_judged(db: State, dish_id: Str) -> Bool {
  db.dishes.row(dish_id) is some(dish)
    and not dish.is_retired
    and any person: Text { is_aboard(db, person) }
}

// Someone who is aboard has eaten the dish in the last `days` days. Nobody ashore comes into it.
spec fn is_recent(db: State, dish_id: Str, days: Int, today: Int) -> Bool {
  any id: Text {
    db.dinners.row(id) is some(dinner)
      and dinner.dish_id == dish_id
      and 0 <= today - dinner.date.day_number() < days
      and any diner in dinner.diners { is_aboard(db, diner) }
  }
}

spec fn Candidate.is_sound(self, db: State, today: time.Date) -> Bool {
  opaque
  is_repeat = is_recent(db, @dish.id, @dish.rest.days(), today.day_number())
  is_liked = @dish.liking is some(liking) and liking.tenths >= 35
  (if TrackRecord(db, @dish.id) returns record {
    @dish.rest == record.rest and @dish.liking == record.liking
  })
    and (@verdict is :suggested) == (is_liked and not is_repeat)
    and (@verdict is :too_soon) == (is_repeat and @dish.rest is :suffers(_))
}

proof fn record_shows_if_recent(db: State, record: TrackRecord, aboard: [Text], today: gaps.Day) {
  require gaps.has_dinners_of(record.dinners, db, record.dish_id)
  require every person: Text { aboard.has(person) == is_aboard(db, person) }

  claim is_recent(db, record.dish_id, record.rest.days(), today)
    == any person in aboard { not advice.is_rested_for(record, person, today) }
}
