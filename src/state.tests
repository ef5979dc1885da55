// These tests break each rule on purpose. The mutations never do, so nothing else would notice if
// a rule were weakened or removed.
import time

fn sample_state() -> State {
  var sample = State {}
  sample.dishes.insert("soup", Dish { name: "Fish soup" })
  sample
}

// Returns the name of the rule that stops `user_id` from making this edit. Kari is the cook.
fn broken_rule(user_id: Str, make_edit: fn(edit State)) -> Text? {
  role = if user_id == "kari" { Role.cook } else { Role.crew }
  now = time.parse("2027-03-01T18:00:00Z") else never
  before = sample_state()
  var after = copy before, tx = saved_state.fake_tx(user_id, now, role.rank())
  make_edit(edit after)
  saved_state.run_rules(before, after, edit tx)
  tx.broken_rule.map(rule => "{rule.text()}")
}

test "only a cook can rename, move or tick someone else" {
  aboard = CrewMember { name: "Ola", status: :aboard }
  expect broken_rule(each("ola", "kari"), db => db.crew.put("ola", aboard)) is none
  expect broken_rule("liv", db => db.crew.put("ola", aboard))
    == "only a cook can rename, move or tick someone else"
}

test "only a cook can change the menu" {
  expect broken_rule("kari", db => db.dishes.put("soup", Dish { name: "Pizza" })) is none
  expect broken_rule("ola", db => db.dishes.put(each("soup", "new"), Dish { name: "Pizza" }))
    == "only a cook can change the menu"
}
