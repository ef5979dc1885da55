// Taking someone off the dinners that they were ashore for, which only cooks do.
import calls
import time
import server/backend { Staff, Tx }
import ./access
import ./runs { Run }
import ./ship_time
import ./state { Dinner, State }

// The most days that someone can be taken off at once.
const most_days_ashore = 28

// A rating's author stays listed, and a dinner keeps at least one diner.
pub type Hindrance = has_rated | is_only_diner
pub data StillListed { key id: Text, date: time.Date, dish: Text, reason: Hindrance }

// How many dinners someone was taken off, and those that they couldn't be, oldest first.
pub data TakenOff { name: Text, count: Int = 0, still_listed: List<StillListed> = [] }

// Takes someone who was ashore off the dinners from `first` to `last`, both included. Those
// stay two parameters, since a page that was opened before a deploy still sends them so.
export mutation take_off(
  _cook: Staff,
  edit db: State,
  edit tx: Tx,
  person: Text,
  first: time.Date,
  last: time.Date,
) -> TakenOff {
  spec days = Run { first, last }
  claim if succeeds { may_be_ashore(days, ship_time.today((old tx).now)) }
  claim identical(db, State { ..old db, dinners: db.dinners })
  claim every id: Text { spares_the_rest(db, old db, id, person, days) }

  // They stay listed just where a rule needs them, and the cook is told of each such dinner.
  claim if succeeds {
    every id: Text {
      is_listed(db, id, person, days)
        == (is_listed(old db, id, person, days) and must_stay(old db, id, person))
    }
  }

  claim if succeeds {
    every id: Text {
      is_listed(db, id, person, days) == any kept in result.still_listed { kept.id == id }
    }
  }

  // The count is how many fewer dinners they're listed at.
  claim if succeeds {
    result.count == dinners_eaten(old db, person) - dinners_eaten(db, person)
  }

  run = Run { first, last }
  check_days_ashore(run, ship_time.today(tx.now))
  name = access.crew_member(db, person).name
  listed = dinners_listing(db, person, run)
  var count = 0, still_listed = List<StillListed>()
  for at, id in listed {
    invariant identical(db, State { ..old db, dinners: db.dinners })
    invariant every other: Text {
      if listed[..at].has(other) and not must_stay(old db, other, person) {
        is_without(db.dinners.row(other), (old db).dinners.row(other), person)
      } else {
        identical(db.dinners.row(other), (old db).dinners.row(other))
      }
    }

    invariant every other: Text {
      (listed[..at].has(other) and must_stay(old db, other, person))
        == any kept in still_listed { kept.id == other }
    }

    invariant count == dinners_eaten(old db, person) - dinners_eaten(db, person)

    prove not listed[..at].has(id)
    if unlist(edit db, id, person) is some(kept) { still_listed.push(kept) } else { count += 1 }
  }

  TakenOff { name, count, still_listed }
}

// The ids of those days' dinners that list this person, oldest first.
fn dinners_listing(db: State, person: Str, run: Run) -> List<Text> {
  claim every id: Text { result.has(id) == is_listed(db, id, person, run) }
  claim every at, id in result { not result[..at].has(id) }

  var found = List<Text>()
  for day in run.first.day_number()..=run.last.day_number() {
    invariant every id: Text {
      found.has(id)
        == (is_listed(db, id, person, run)
          and db.dinners.row(id) is some(dinner)
          and dinner.date.day_number() < day)
    }

    invariant every at, id in found { not found[..at].has(id) }

    ids = db.dinners.all_with_key(it => it.date, time.Date.from_day_number(day)).keys()
    prove every id: Text {
      ids.has(id) == (db.dinners.row(id)?.date.day_number() == day)
    }

    found.append(ids.filter(id => db.dinners.get(id) is some(dinner) and dinner.diners.has(person)))
  }

  found
}

// Takes the person off one dinner, or else returns why they have to stay.
fn unlist(edit db: State, id: Str, person: Str) -> StillListed? {
  proved require db.dinners.row(id) is some(saved) and saved.diners.has(person)
  claim identical(db, State { ..old db, dinners: db.dinners })
  claim db.dinners.differs_only_at(old db.dinners, id)
  claim if succeeds { (result is not none) == must_stay(old db, id, person) }
  claim if succeeds and result is some(kept) { kept.id == id }
  claim if succeeds and result is none {
    is_without(db.dinners.row(id), (old db).dinners.row(id), person)
      and dinners_eaten(db, person) == dinners_eaten(old db, person) - 1
  } else {
    identical(db, old db)
  }

  dinner = access.dinner(db, id)
  dish = access.dish(db, dinner.dish_id).name
  others = dinner.diners.filter(diner => diner != person)
  has_rated = db.ratings.has((id, person))
  if has_rated or others.is_empty() {
    reason: Hindrance = if has_rated { :has_rated } else { :is_only_diner }
    return StillListed { id, date: dinner.date, dish, reason }
  }

  // The rules keep this true of saved dinners, but their proof starts from any rows at all.
  if not others.all(diner => db.crew.has(diner)) { panic("no diner is ever forgotten") }

  // allow(slow-guard): `Diners` checks again that nobody is listed twice. That's one pass over one
  // dinner's diners, as the filter above is.
  db.dinners.put(id, Dinner { ..dinner, diners: others })
  none
}

fn check_days_ashore(run: Run, today: time.Date) {
  claim succeeds == may_be_ashore(run, today)

  run.check_is_forwards()
  if run.last > today { fail calls.invalid("The last day hasn't come yet.") }
  count = time.days_between(run.first, run.last) + 1
  if count > most_days_ashore {
    fail calls.invalid("That's {count} days. Choose {most_days_ashore} or fewer.")
  }
}

// ## What the claims above mean, in terms of the saved rows

spec fn may_be_ashore(run: Run, today: time.Date) -> Bool {
  run.first <= run.last <= today and run.last.day_number() - run.first.day_number() < 28
}

// Outside those days a dinner doesn't change, and within them only that person's place may.
spec fn spares_the_rest(db: State, was: State, id: Str, person: Str, run: Run) -> Bool {
  if was.dinners.row(id) is some(before)
      and run.first.day_number() <= before.date.day_number() <= run.last.day_number() {
    db.dinners.row(id) is some(after)
      and after.date == before.date
      and after.dish_id == before.dish_id
      and every other: Text {
        other == person or after.diners.has(other) == before.diners.has(other)
      }
  } else {
    identical(db.dinners.row(id), was.dinners.row(id))
  }
}

spec fn dinners_eaten(db: State, person: Str) -> Int {
  db.dinners.sum(dinner => if dinner.diners.has(person) { 1 } else { 0 })
}

spec fn is_without(saved: Dinner?, was: Dinner?, person: Str) -> Bool {
  was is some(before)
    and saved is some(after)
    and after.date == before.date
    and after.dish_id == before.dish_id
    and every diner: Text {
      after.diners.has(diner) == (before.diners.has(diner) and diner != person)
    }
}

spec fn is_listed(db: State, id: Str, person: Str, run: Run) -> Bool {
  db.dinners.row(id) is some(dinner)
    and run.first.day_number() <= dinner.date.day_number() <= run.last.day_number()
    and dinner.diners.has(person)
}

spec fn must_stay(db: State, id: Str, person: Str) -> Bool {
  db.ratings.row((id, person)) is not none
    or (db.dinners.row(id) is some(dinner) and every diner in dinner.diners { diner == person })
}
