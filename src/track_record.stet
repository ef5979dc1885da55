// Gathers all that the log says about one dish.
import ../share/rest { Rest }
import ../share/scores { Average, Score }
import ./access
import ./evidence { at_least }
import ./gaps
import ./learning { Tasting }
import ./servings { Servings }
import ./state { Dinner, State }
import ./tally { Tally }

// `dinners` has the newest first. `liking` leaves out the ratings that came too soon, so that a
// good dish isn't blamed for having been served too often.
pub data TrackRecord {
  dish_id: Text,
  dinners: List<Dinner>,
  tastings: List<Tasting>,
  rest: Rest,
  liking: Average?,
}

// Each rating of these dinners, with its own author's gap.
spec fn paired(db: State, log: [(Text, Dinner)]) -> [(Int?, Score)] {
  log.flat_map(((id, dinner)) => paired_at(db, id, dinner, dinner.diners))
}

spec fn paired_at(db: State, id: Str, dinner: Dinner, diners: [Text]) -> [(Int?, Score)] {
  diners.flat_map(diner => if access.score_for_average(db, id, diner) is some(score) {
    [(gaps.own_gap(db, diner, dinner), score)]
  } else {
    []
  })
}

spec fn pairs_in(tastings: [Tasting]) -> [(Int?, Score)] { tastings.map(it => (it.gap, it.score)) }

pub fn TrackRecord.new(db: State, dish_id: Str) -> TrackRecord {
  claim result.dish_id == dish_id and gaps.has_dinners_of(result.dinners, db, dish_id)
  claim every dinner in result.dinners { dinner.dish_id == dish_id }
  claim pairs_in(result.tastings) == paired(db, db.dinners_of(dish_id))
  claim result.rest == learning.learn(result.tastings)

  // A dish is judged by its rested ratings if it suffers, and otherwise by all of them.
  claim match result.liking {
    some(liking) => at_least(
      result.tastings,
      if result.rest is :suffers(finding) { finding.days } else { 1 },
    ).averages(liking)
    none => result.tastings.size < 3
  }

  log = db.dinners_of(dish_id)
  dinners = log.map(((_, dinner)) => copy dinner)
  prove gaps.has_dinners_of(dinners, db, dish_id)
  tastings = tastings_of(db, dish_id, log, dinners)
  proof evidence.all_gaps_are_covered(tastings)
  learned = learning.learn(tastings)
  liking = match learned {
    :suffers(finding) => some(finding.rested)
    else => Tally.of(tastings.map(tasting => tasting.score)).average()
  }

  TrackRecord { dish_id, dinners, tastings, rest: learned, liking }
}

fn tastings_of(db: State, dish_id: Str, log: [(Text, Dinner)], dinners: [Dinner]) -> List<Tasting> {
  proved require gaps.has_dinners_of(dinners, db, dish_id)
  proved require every (_, dinner) in log { dinner.dish_id == dish_id }
  claim pairs_in(result) == paired(db, log)

  served = Servings.of(dinners, dish_id)
  var tastings = List<Tasting>()
  for at, (id, dinner) in log {
    invariant pairs_in(tastings) == paired(db, log[..at])

    for seat, diner in dinner.diners {
      invariant pairs_in(tastings)
        == paired(db, log[..at]) + paired_at(db, id, dinner, dinner.diners[..seat])

      score = access.score_for_average(db, id, diner) else continue
      proof gaps.one_dish_is_enough(db, dinners, diner, dinner)
      proof servings.same_as_a_search(served, dinners, diner, dinner)
      tastings.push(Tasting { gap: served.gap_before(diner, dinner.date.day_number()), score })
    }
  }

  tastings
}
