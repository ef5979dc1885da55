// A season of made-up dinners, whose diners really do tire of some dishes. It also fills the
// screens for a look at them:
// `stet eval src/main.stet 'a_season().0.open_tab("/").screenshot("a")'`.
import random
import server/scenarios { TestClient }
import ./crew
import ./ferry { hire, hire_cook, Sailor, serve }
import ./main { play }
import ./reports

// A dish scores `liking` when it's rested, and two less when it's back in under `rest` days.
table Recipe | title: Str               | liking: Int | rest: Int {
  soup       | "Fish soup"              | 5           | 12
  mutton     | "Fårikål"                | 5           | 18
  tacos      | "Tacos"                  | 5           | 0
  meatballs  | "Kjøttkaker i brun saus" | 4           | 0
  stew       | "Lapskaus"               | 4           | 8
  salmon     | "Baked salmon"           | 4           | 0
  bacalao    | "Bacalao"                | 4           | 10
  lutefisk   | "Lutefisk"               | 2           | 0
}

// Two shifts take turns, two weeks at a time. Yesterday's dinner is still to be rated.
pub fn a_season() -> (TestClient, List<Sailor>) {
  cook = hire_cook()
  shifts = [
    ["Ingrid", "Ola", "Per", "Solveig"].map(name => hire(name, :a)),
    ["Eirik", "Liv", "Magnus", "Tuva"].map(name => hire(name, :b)),
  ]
  var dice = random.new(7), last_served = Map<(Int, Recipe), Int>()
  for ago in reverse 1..100 {
    (turn, recipe) = (ago / 14 % 2, Recipe.all[dice.below(Recipe.all.size)])
    id = serve(cook, recipe.title, ago, shifts[turn])
    is_too_soon = last_served.get((turn, recipe)) is some(earlier) and earlier - ago < recipe.rest
    last_served[(turn, recipe)] = ago
    if ago == 1 { continue }
    for diner in shifts[turn] {
      mood = dice.below(2) - dice.below(2) - if is_too_soon { 2 } else { 0 }
      diner.rate(
        id,
        (recipe.liking + mood).clamp(1, 5),
        if mood < -2 { "Didn't we just have this?" } else { "" },
      )
    }
  }

  cook.send(Server.crew.change_shift(:a))
  (cook, copy shifts[0])
}

test "after a season, the app knows which dishes wear thin, and roughly how fast" with scenarios {
  set_time_limit(2m)
  play(() => {
    dishes = a_season().0.send(Server.reports.list())
    for recipe in Recipe.all {
      learned = dishes.first_where(dish => dish.name == recipe.title)?.rest else never
      expect (learned is :suffers(_)) == (recipe.rest > 0)
      if recipe.rest > 0 { expect (learned.days() - recipe.rest).abs() <= 7 }
    }
  })
}
