// Gathers all that the log says about one dish.
import ../share/rest { Rest }
import ../share/scores { Average }
import ./access
import ./gaps
import ./learning { Tasting }
import ./state { Dinner, State }
import ./tally { Tally }

// `dinners` has the newest first. `liking` leaves out the ratings that came too soon, so that a
// good dish isn't blamed for having been served too often.
pub data TrackRecord {
  dish_id: Text,
  dinners: List<Dinner>,
  tastings: List<Tasting>,
  rest: Rest,
  liking: Average?,
}

pub fn TrackRecord.new(db: State, dish_id: Str) -> TrackRecord {
  dinners = db.dinners_of(dish_id).map(((_, dinner)) => copy dinner)
  var tastings = List<Tasting>()
  for (id, dinner) in db.dinners_of(dish_id) {
    for diner in dinner.diners {
      score = access.score_for_average(db, id, diner) else continue
      tastings.push(Tasting { gap: gaps.gap_before(dinners, diner, dinner), score })
    }
  }

  learned = learning.learn(tastings)
  liking = match learned {
    :suffers(finding) => some(finding.rested)
    else => Tally.of(tastings.map(tasting => tasting.score)).average()
  }

  TrackRecord { dish_id, dinners, tastings, rest: learned, liking }
}
