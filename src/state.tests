// These tests break each rule on purpose. The mutations never do, so nothing else would notice if
// a rule were weakened or removed.

import time
import ./ferry { days_ago }

// Ola and Liv had fish soup on Monday, while Per was ashore. Ola has rated it. Eva has left.
// Per is expected tomorrow, when tacos are planned. Lutefisk is retired.
fn sample_state() -> State {
  var sample = State {}
  sample.dishes.insert("soup", Dish { name: "Fish soup" })
  sample.dishes.insert("tacos", Dish { name: "Tacos" })
  for id in ["ola", "liv", "per"] { sample.crew.insert(id, CrewMember { name: id }) }
  sample.crew.insert("eva", CrewMember { name: "eva", status: :left })
  sample.dinners.insert("monday", soup_for(["ola", "liv"]))
  sample.ratings.insert(("monday", "ola"), rating_by("ola"))
  sample.dishes.insert("lutefisk", Dish { name: "Lutefisk", is_retired: true })
  sample.planned.insert(day(1), "tacos")
  sample.expected.insert(("per", day(1)), ())
  sample
}

fn day(ahead: Int) -> time.DayNumber { days_ago(-ahead).day_number() }

// Returns the name of the rule that stops `user_id` from making this edit. Kari is the cook.
fn broken_rule(user_id: Str, make_edit: fn(edit State)) -> Text? {
  role = if user_id == "kari" { Role.cook } else { Role.crew }
  now = time.parse("2027-03-01T18:00:00Z") else never
  before = sample_state()
  var after = copy before, tx = saved_state.fake_tx(user_id, now, role.rank())
  make_edit(edit after)
  saved_state.run_rules(before, after, edit tx)
  tx.broken_rule.map(rule => "{rule.text()}")
}

test "only a cook can rename, move or tick someone else" {
  aboard = CrewMember { name: "Ola", status: :aboard }
  expect broken_rule(each("ola", "kari"), db => db.crew.put("ola", aboard)) is none
  expect broken_rule("liv", db => db.crew.put("ola", aboard))
    == "only a cook can rename, move or tick someone else"
}

test "nobody gets a current shipmate's name" {
  namesake = CrewMember { name: " Ola" }
  expect broken_rule("kari", db => db.crew.put(each("new", "liv", "eva"), namesake))
    == "nobody gets a current shipmate's name"
  expect broken_rule("kari", db => db.crew.put("new", CrewMember { name: "Eva" })) is none
  expect broken_rule("kari", db => db.crew.put("eva", CrewMember { ..namesake, status: :left }))
    is none
}

test "a new name shows, and doesn't change the text's direction" {
  rule = "a new name shows, and doesn't change the text's direction"
  name = each("\u{ad}", "\u{202e}viL")
  expect broken_rule("kari", db => db.crew.put(each("new", "ola"), CrewMember { name })) == rule
  expect broken_rule("kari", db => db.dishes.put(each("new", "soup"), Dish { name })) == rule
}

test "only a cook can change the menu" {
  expect broken_rule("kari", db => db.dishes.put("soup", Dish { name: "Pizza" })) is none
  expect broken_rule("ola", db => db.dishes.put(each("soup", "new"), Dish { name: "Pizza" }))
    == "only a cook can change the menu"
}

fn soup_for(diners: Diners, ago: Int = 0) -> Dinner {
  Dinner { date: days_ago(ago), dish_id: "soup", diners }
}

test "only a cook can log, correct or delete a dinner" {
  rule = "only a cook can log, correct or delete a dinner"
  (id, dinner) = (each("monday", "new"), soup_for(["ola"], ago: 1))
  expect broken_rule("kari", db => db.dinners.put(id, dinner)) is none
  expect broken_rule("ola", db => db.dinners.put(id, dinner)) == rule
  expect broken_rule("ola", db => db.dinners.remove("monday")) == rule
}

test "no dinner is in the future" {
  expect broken_rule(
    "kari",
    db => db.dinners.put(each("monday", "new"), soup_for(["ola"], ago: -1)),
  ) == "no dinner is in the future"
}

test "a dinner's dish and diners are known, and stay so" {
  dinner = each(soup_for(["stowaway"], ago: 1), Dinner { ..soup_for(["ola"]), dish_id: "gruel" })
  expect broken_rule("kari", db => db.dinners.put("new", dinner))
    == "a dinner's dish and diners are known"
  expect broken_rule("kari", db => db.dishes.remove("soup")) == "no dish or person is forgotten"
  expect broken_rule("kari", db => db.crew.remove("ola")) == "no dish or person is forgotten"
}

expect Diners.of([]) is none
expect Diners.of(["ola", "liv", "ola"]) is none

fn rating_by(author: Str, score: Score = 4) -> Private<Rating> {
  Private(author, Rating { score, note: "" })
}

test "only someone listed at a dinner can rate it, and only in their own name" {
  rule = "only someone listed at a dinner can rate it"
  expect broken_rule("liv", db => db.ratings.put(("monday", "liv"), rating_by("liv"))) is none
  expect broken_rule("per", db => db.ratings.put(("monday", "per"), rating_by("per"))) == rule
  expect broken_rule("liv", db => db.ratings.put(("sunday", "liv"), rating_by("liv"))) == rule
  expect broken_rule("liv", db => db.ratings.put(("monday", "liv"), rating_by("ola"))) == rule
  forger = each("ola", "kari")
  expect broken_rule(forger, db => db.ratings.put(("monday", "liv"), rating_by(forger))) == rule
}

test "a rating is final" {
  rule = "a rating is final"
  expect broken_rule("ola", db => db.ratings.put(("monday", "ola"), rating_by("ola", score: 1)))
    == rule
  expect broken_rule(each("ola", "kari"), db => db.ratings.remove(("monday", "ola"))) == rule
}

test "a rating keeps its dinner, its dish and its diner" {
  rule = "a rating keeps its dinner, its dish and its diner"
  tacos = Dinner { ..soup_for(["ola", "liv"]), dish_id: "tacos" }
  expect broken_rule("kari", db => db.dinners.put("monday", soup_for(["liv"]))) == rule
  expect broken_rule("kari", db => db.dinners.put("monday", tacos)) == rule
  expect broken_rule("kari", db => db.dinners.remove("monday")) == rule
  expect broken_rule("kari", db => {
    db.dinners.remove("monday")
    db.ratings.remove(("monday", "ola"))
  }) is none
}

// The store keeps these two by its unique indexes.
test "no two dishes share a name, and no dish is logged twice for one day" {
  db = sample_state()
  expect db.dishes.has_conflict("new", Dish { name: " fish SOUP" })
  expect not db.dishes.has_conflict("new", Dish { name: "Fish cakes" })
  expect db.dinners.has_conflict("new", soup_for(["per"]))
  expect not db.dinners.has_conflict("new", soup_for(["per"], ago: 1))
  expect not db.dinners.has_conflict("new", Dinner { ..soup_for(["per"]), dish_id: "tacos" })
}

test "only a cook can change who is expected" {
  rule = "only a cook can change the plan"
  expect broken_rule("kari", db => db.expected.put(("ola", day(1)), ())) is none
  expect broken_rule("ola", db => db.expected.put(("ola", day(1)), ())) == rule
  expect broken_rule("per", db => db.expected.remove(("per", day(1)))) == rule
}

test "a list is for one of the next 27 days" {
  expect broken_rule("kari", db => db.expected.put(("ola", day(27)), ())) is none
  expect broken_rule("kari", db => db.expected.put(("ola", day(each(-1, 0, 28))), ()))
    == "a list is for one of the next 27 days"
}

test "only the current crew are expected" {
  (rule, leaver) = ("only the current crew are expected", CrewMember { name: "per", status: :left })
  expect broken_rule("kari", db => db.expected.put((each("eva", "stowaway"), day(1)), ())) == rule
  expect broken_rule("kari", db => db.crew.put("per", leaver)) == rule
  expect broken_rule("kari", db => {
    db.crew.put("per", leaver)
    db.expected.remove(("per", day(1)))
  }) is none
}

test "only a cook can set or clear a planned dish" {
  rule = "only a cook can change the plan"
  expect broken_rule("kari", db => db.planned.put(day(each(0, 1, 27)), "soup")) is none
  expect broken_rule("ola", db => db.planned.put(day(each(1, 2)), "soup")) == rule
  expect broken_rule("ola", db => db.planned.remove(day(1))) == rule
}

test "a dish is planned from the menu, for today or the next 27 days" {
  expect broken_rule("kari", db => db.planned.put(day(each(-1, 28)), "soup"))
    == "a dish is planned for today or the next 27 days"
  expect broken_rule("kari", db => db.planned.put(day(1), each("lutefisk", "gruel")))
    == "a dish is planned from the menu"
  expect broken_rule("kari", db => db.dishes.put("tacos", Dish { name: "Tacos", is_retired: true }))
    is none
}
