// Reading the log of dinners.
import fields
import text_search
import time
import extra/data_table { Query, ServerPage }
import server/backend { User }
import ../share/scores { Average, Score }
import ./access
import ./dinners { Deletion }
import ./gaps
import ./state { Dinner, Rating, State }
import ./tally { Tally }

pub data Opinion { score: Score, note: Text }

fn Opinion.new(rating: Rating) -> Opinion { Opinion { score: rating.score, note: rating.note } }

// One person's place at a dinner. `rating` is none if there isn't one, or if the user may not see
// it.
pub data Place { key id: Text, name: Text, gap: Int?, rating: Opinion? }

pub Place is fields.Fields
pub Opinion is fields.Fields

// Only a cook gets `deletion`.
pub data Entry {
  id: Text,
  date: time.Date,
  dish_id: Text,
  dish: Text,
  places: List<Place>,
  rating_count: Int,
  average: Average?,
  own_rating: Opinion?,
  may_rate: Bool,
  deletion: Deletion?,
}

export query entry(user: User, db: State, id: Text) -> Entry {
  dinner = access.dinner(db, id)
  log = db.dinners_of(dinner.dish_id).map(((_, other)) => copy other)
  tally = tally_of(db, id, dinner)
  Entry {
    id,
    date: dinner.date,
    dish_id: dinner.dish_id,
    dish: access.dish(db, dinner.dish_id).name,
    places: dinner.diners.map(diner => Place {
      id: diner,
      name: access.crew_member(db, diner).name,
      gap: gaps.gap_before(log, diner, dinner),
      rating: access.rating_of(db, user, id, diner).map(rating => Opinion(rating)),
    }),
    rating_count: tally.count,
    average: tally.average(),
    own_rating: access.rating_of(db, user, id, user.id).map(rating => Opinion(rating)),
    may_rate: access.may_rate(db, user, id),
    deletion: if access.is_cook(user) { dinners.deletion_of(db, id) } else { none },
  }
}

pub data Line {
  id: Text,
  date: time.Date,
  dish: Text,
  diner_count: Int,
  rating_count: Int,
  average: Average?,
  own_score: Int?,
  may_rate: Bool,
}

pub Line is fields.Fields

export query page(user: User, db: State, query: Query) -> ServerPage<Line> {
  words = query.search_words()
  dish_ids = Set.of(
    db.dishes.all()
      .keys()
      .filter(id => words.all(word => text_search.contains(access.dish(db, id).name, word)))
  )
  var found =
    db.dinners.all_by(it => it.date).to_list().filter(((_, dinner)) => dish_ids.has(dinner.dish_id))
  if query.order("-date").is_descending { found.reverse() }
  shown = query.page_of(found)
  ServerPage {
    rows: shown.rows.map(((id, dinner)) => line(user, db, id, dinner)),
    total: shown.total,
    query: shown.query,
  }
}

fn line(user: User, db: State, id: Str, dinner: Dinner) -> Line {
  tally = tally_of(db, id, dinner)
  Line {
    id,
    date: dinner.date,
    dish: access.dish(db, dinner.dish_id).name,
    diner_count: dinner.diners.size,
    rating_count: tally.count,
    average: tally.average(),
    own_score: access.rating_of(db, user, id, user.id)?.score,
    may_rate: access.may_rate(db, user, id),
  }
}

fn tally_of(db: State, id: Str, dinner: Dinner) -> Tally {
  Tally.of(dinner.diners.filter_map(diner => access.score_for_average(db, id, diner)))
}
