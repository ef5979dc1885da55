// The logs of dinners that several features' scenes start from. The plan's is in spell.tests.
import server/scenarios { TestClient }
import ../share/scores { Score }
import ./crew
import ./ferry { feed, hire_cook, hire_shifts, Sailor, serve }
import ./spell { Spell }

// Fish soup gets 4.7 when it's rested, and 2.3 after three days. It had recovered after 21, so it
// needs 12. Shift A last had it six days ago, and shift B never has.
pub fn a_month_at_sea() -> (TestClient, List<Sailor>, List<Sailor>) {
  (cook, (a, b)) = (hire_cook(), hire_shifts())
  feed(cook, "Fish soup", 30, a, [5, 5, 4])
  feed(cook, "Fish soup", 27, a, [2, 2, 3])
  feed(cook, "Fish soup", 6, a, [5, 4, 5])
  feed(cook, "Bacalao", 7, a + b, [3, 3, 3, 4, 4, 4])
  feed(cook, "Lutefisk", 20, b, [3, 3, 4])
  feed(cook, "Tacos", 2, b, [4, 4, 4])
  feed(cook, "Komle", 15, b, [5, 5])
  (cook, a, b)
}

pub fn six(score: Score) -> List<Score> { List.filled(6, score) }

// Both shifts are aboard. They all ate each of these dinners, which are given by how long ago they
// were and what they scored.
pub fn six_aboard_after(dish: Str, dinners: List<(Int, List<Score>)>) -> Spell {
  (cook, (a, b)) = (hire_cook(), hire_shifts())
  for sailor in a + b { cook.send(Server.crew.set_aboard(sailor.id, true)) }
  for (ago, given) in dinners { feed(cook, dish, ago, a + b, given) }
  Spell { cook, a, b }
}

// Liv, Ola and Per are aboard, and expected on days 1 to 3. Ola went home sick, but is still
// ticked.
pub data SickLeave { spell: Spell, liv: Sailor, ola: Sailor, per: Sailor, ids: List<Text> }

pub fn SickLeave.new() -> SickLeave {
  (cook, (a, b)) = (hire_cook(), hire_shifts())
  [liv, ola, per] = copy a else never
  feed(cook, "Soup", 40, a, [5, 5, 4])
  feed(cook, "Cod", 30, a, [5, 5, 5])
  ids: List<Text> = [
    serve(cook, "Komle", 6, a),
    serve(cook, "Cod", 5, a),
    serve(cook, "Tacos", 4, [liv, per]),
    serve(cook, "Soup", 3, a),
    serve(cook, "Komle", 3, a),
    serve(cook, "Pizza", 2, a),
    serve(cook, "Cod", 1, a),
  ]
  for diner in [liv, per] { diner.rate(ids[4], 4) }
  for diner in a { diner.rate(ids[6], 3) }
  cook.send(Server.crew.change_shift(:a))
  spell = Spell { cook, a, b }
  spell.list(1, 3, spell.a)
  spell.plan(2, "Soup")
  SickLeave { spell, liv, ola, per, ids }
}
