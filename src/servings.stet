// Finds the gap before each of a dish's ratings, without searching the whole log for each.
import ./gaps { ate, Day }
import ./state { Dinner }

// The days on which each person ate one dish, earliest first.
pub data Servings { days: Map<Text, List<Day>> }

pub fn Servings.of(log: [Dinner], dish_id: Str) -> Servings {
  claim result.are_of(log, dish_id)

  days = days_by_person(log, dish_id)
  var sorted = Map<Text, List<Day>>()
  for person, eaten in days {
    invariant every other: Text {
      sorted.get(other)
        == if _rest.has(other) { none } else { days.get(other).map(it => it.sorted()) }
    }

    sorted[person] = eaten.sorted()
  }

  Servings { days: sorted }
}

fn days_by_person(log: [Dinner], dish_id: Str) -> Map<Text, List<Day>> {
  claim every person: Text {
    every day: Day {
      is_listed(result, person, day) == ate_on(log, person, dish_id, day)
    }
  }

  var days = Map<Text, List<Day>>()
  for at, dinner in log {
    invariant every person: Text {
      every day: Day {
        is_listed(days, person, day) == ate_on(log[..at], person, dish_id, day)
      }
    }

    if dinner.dish_id != dish_id { continue }
    served = dinner.date.day_number()
    for seat, diner in dinner.diners {
      invariant every person: Text {
        every day: Day {
          is_listed(days, person, day)
            == (ate_on(log[..at], person, dish_id, day)
              or (day == served and dinner.diners[..seat].has(person)))
        }
      }

      days.get_or_insert(diner, []).push(served)
    }
  }

  days
}

// Returns the days since this person's last serving before `day`, or none if there wasn't one.
pub fn Servings.gap_before(self, person: Str, day: Day) -> Int? {
  eaten = try @days.get(person)
  earlier = eaten[..eaten.partition_point(served => served < day)]
  Int(day) - (try earlier.last())
}

spec fn is_listed(days: Map<Text, List<Day>>, person: Str, day: Day) -> Bool {
  days.get(person) is some(eaten) and eaten.has(day)
}

spec fn ate_on(log: [Dinner], person: Str, dish_id: Str, day: Day) -> Bool {
  any dinner in log {
    ate(dinner, person, dish_id) and dinner.date.day_number() == day
  }
}

pub spec fn Servings.are_of(self, log: [Dinner], dish_id: Str) -> Bool {
  (every _, eaten in @days {
    every i in 0..eaten.size {
      every j in i..eaten.size { eaten[i] <= eaten[j] }
    }
  })
    and every person: Text {
      every day: Day {
        is_listed(@days, person, day) == ate_on(log, person, dish_id, day)
      }
    }
}

pub proof fn same_as_a_search(servings: Servings, log: [Dinner], person: Str, repeat: Dinner) {
  require servings.are_of(log, repeat.dish_id)

  claim servings.gap_before(person, repeat.date.day_number())
    == gaps.gap_before(log, person, repeat)
}
