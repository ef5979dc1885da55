// Made-up voyages, played on the real server and in a plain notebook, which have to agree. People
// eat different dinners and skip ratings, and the log is written out of order and corrected.
import calls { Edit, Seen }
import random
import server/scenarios { TestClient, wait }
import ../share/rest { Rest }
import ../share/scores { Average, Score }
import ../share/shifts { Shift }
import ./account { signed_in }
import ./advice { Verdict }
import ./crew
import ./dinners
import ./dishes
import ./ferry { days_ago, dinner_of, hire, hire_cook, Sailor }
import ./learning { plain_average, plain_rest, scores_from, Tasting }
import ./logbook
import ./main { play }
import ./people
import ./reports { Appetite }
import ./state { Status }
import ./tonight

with scenarios

data Hand { name: Text, sailor: Sailor, shift: Shift, status: Status = :ashore }
data MenuItem { name: Text, id: Text, is_retired: Bool = false }

// Dishes and people are given by their positions in the notebook. `scores` has each diner.
data Meal { id: Text, dish: Int, day: Int, scores: Map<Int, Score?> }

data Notebook {
  cook: TestClient,
  hands: List<Hand>,
  menu: List<MenuItem>,
  meals: List<Meal> = [],
  today: Int = 0,
}

fn Notebook.new() -> Notebook {
  cook = hire_cook()

  // The cook and the admin are in the crew too, though they stay ashore here.
  staff = cook.send(Server.crew.list())
    .map(it => Hand { name: it.name, sailor: Sailor { client: cook, id: it.id }, shift: :relief })
  shifts = [("Eva", Shift.a), ("Jon", :b), ("Liv", :a), ("Ola", :b), ("Per", :relief)]
  diners = shifts.map(((name, shift)) => Hand { name, sailor: hire(name, shift), shift })
  Notebook {
    hands: diners + staff,
    menu: ["Tacos", "Fish soup", "Komle"].map(name => MenuItem {
      name,
      id: cook.send(Server.dishes.add(name)),
    }),
    cook,
  }
}

// ## What the notebook says

fn Notebook.gap(self, person: Int, dish: Int, day: Int) -> Int? {
  eaten = @meals.filter(meal => meal.dish == dish and meal.day < day and meal.scores.has(person))
  eaten.map(meal => day - meal.day).min()
}

fn Notebook.tastings(self, dish: Int) -> List<Tasting> {
  var tastings = List<Tasting>()
  for meal in @meals.filter(it => it.dish == dish) {
    for person, given in meal.scores {
      score = given else continue
      tastings.push(Tasting { gap: @gap(person, dish, meal.day), score })
    }
  }

  tastings
}

fn Notebook.appetites(self, dish: Int, learned: Rest) -> List<Appetite> {
  needed = match learned {
    :unknown => 7
    :holds_up(days) => days
    :suffers(finding) => finding.days
  }

  var found = List<Appetite>()
  for person, hand in @hands {
    if hand.status is :left { continue }
    days_since = @gap(person, dish, @today + 1).map(days => days - 1)
    found.push(Appetite {
      id: hand.sailor.id,
      name: hand.name,
      is_aboard: hand.status is :aboard,
      days_since,
      days_to_wait: if days_since is some(days) and days < needed { needed - days } else { 0 },
    })
  }

  found.sorted_by(it => (it.days_since else 9_999, it.name[..]))
}

fn plain_verdict(learned: Rest, liking: Average?, aboard: [Appetite]) -> Verdict {
  match (aboard.all(it => it.days_to_wait == 0), learned, liking?.tenths) {
    (false, :suffers(_), _) => :too_soon
    (false, _, _) => :just_had
    (true, _, none) => :unrated
    (true, _, some(35..=50)) => :suggested
    else => :not_loved
  }
}

// ## Comparing it with the server

// Returns tonight's verdicts.
fn Notebook.check_dishes(self) -> List<Verdict> {
  candidates = @cook.send(Server.tonight.outlook()).candidates
  for dish, item in @menu {
    (report, tastings) = (@cook.send(Server.reports.one(item.id)), @tastings(dish))
    learned = plain_rest(tastings)
    rested_from = if learned is :suffers(finding) { finding.days } else { 1 }
    liking = plain_average(scores_from(tastings, rested_from, 42))
    expect report.dish.rest == learned and report.dish.liking == liking
    expect report.appetites == @appetites(dish, learned)

    days = @meals.filter(meal => meal.dish == dish).map(meal => meal.day)
    expect report.dish.times_served == days.size
    expect report.dish.last_served == days.max().map(day => days_ago(-day))

    expect report.points.sum(it => it.average.count)
      == if liking is none { 0 } else { tastings.size }
    for at, point in report.points {
      expect plain_average(scores_from(tastings, point.shortest, point.longest)) == point.average
      expect at == 0 or report.points[at - 1].longest < point.shortest
      expect if point.is_too_soon {
        point.longest < rested_from
      } else {
        point.shortest >= rested_from
      }
    }

    aboard = report.appetites.filter(it => it.is_aboard)
    judged = candidates.filter(it => it.dish.id == item.id)
    expect judged.size == if item.is_retired or aboard.is_empty() { 0 } else { 1 }
    for candidate in judged {
      expect candidate.dish == report.dish and candidate.appetites == aboard
      expect candidate.verdict == plain_verdict(learned, liking, aboard)
    }
  }

  candidates.map(it => it.verdict)
}

fn Notebook.check_dinners(self) {
  for meal in @meals {
    entry = @cook.send(Server.logbook.entry(meal.id))
    expect entry.places.map(it => (copy it.name, it.gap, it.rating?.score)) == meal.scores.map(
      (person, score) => (copy @hands[person].name, @gap(person, meal.dish, meal.day), score)
    )
    expect entry.average == plain_average(meal.scores.values().filter_map(score => Int(try score)))
  }
}

// ## What happens on a voyage

fn Notebook.details(self, meal: Meal) -> dinners.Details {
  diners = meal.scores.keys().map(person => copy @hands[person].sailor)
  dinner_of(@menu[meal.dish].name, -meal.day, diners)
}

// Logs a meal, or corrects the one at `at`. The server has to refuse just a dish's second of a day.
fn Notebook.save(edit self, meal: Meal, at: Int? = none) {
  saved = Meal {
    ..meal,
    id: @send(meal, at) catch e {
      expect @clashes(meal) and e.message.contains("already logged for that day")
      return
    },
  }

  expect not @clashes(meal)
  if at is some(place) { @meals[place] = saved } else { @meals.push(saved) }
}

fn Notebook.send(self, meal: Meal, at: Int?) -> Text {
  place = at else return @cook.send(Server.dinners.log(@details(meal)))
  _ = @cook.send(Server.dinners.correct(meal.id, Edit.of(@details(@meals[place]), @details(meal))))
  meal.id
}

fn Notebook.clashes(self, meal: Meal) -> Bool {
  @meals.any(other => other.id != meal.id and other.dish == meal.dish and other.day == meal.day)
}

// Most of a meal's diners rate it. Only fish soup bores them, and nobody much likes komle.
fn Notebook.rate(edit self, at: Int, edit dice: random.Rng) {
  meal = copy @meals[at]
  for person, given in meal.scores {
    if given is not none or @hands[person].status is :left or dice.below(4) == 0 { continue }
    is_bored = meal.dish == 1 and @gap(person, meal.dish, meal.day) is some(1..=9)
    score = Score(dice.below(3) + if is_bored { 1 } else if meal.dish == 2 { 2 } else { 3 })
    @hands[person].sailor.rate(meal.id, score)
    @meals[at].scores[person] = some(score)
  }
}

fn Notebook.leave_or_return(edit self, person: Int) {
  edit hand = @hands[person]
  is_leaving = hand.status is not :left
  @cook.send(Server.people.set_disabled(hand.sailor.id, is_leaving))
  hand.status = if is_leaving { :left } else { :ashore }
  if not is_leaving { hand.sailor.client = signed_in(hand.name) }
}

fn Notebook.change_shift(edit self, arriving: Shift) {
  @cook.send(Server.crew.change_shift(arriving))
  for edit hand in @hands {
    if hand.status is :left or hand.shift is :relief { continue }
    hand.status = if hand.shift == arriving { :aboard } else { :ashore }
  }
}

fn Notebook.take_a_step(edit self, edit dice: random.Rng) {
  (person, dish, day) = (dice.below(5), dice.below(3), @today - dice.below(70))
  at = dice.below(max(1, @meals.size))
  match if @meals.is_empty() { 0 } else { dice.below(20) } {
    0..=9 => {
      diners = List.filled_by(5, it => it).filter(it => it == person or dice.below(2) == 0)
      @save(Meal { id: "", dish, day, scores: Map.of(diners, it => (it, none)) })
      @rate(@meals.size - 1, edit dice)
    }
    10 => @save(Meal { ..@meals[at], day }, at: at)
    11 => {
      var meal = copy @meals[at]
      _ = meal.scores.get_or_insert(person, none)
      meal.scores.retain((diner, score) => diner == person or score is not none)
      @save(meal, at: at)
    }
    12 => @rate(at, edit dice)
    13 => {
      entry = @cook.send(Server.logbook.entry(@meals.remove(at).id))
      @cook.send(Server.dinners.delete(Seen.of(entry.deletion else never)))
    }
    14 | 15 if @hands[person].status is not :left => {
      is_boarding = @hands[person].status is :ashore
      @cook.send(Server.crew.set_aboard(@hands[person].sailor.id, is_boarding))
      @hands[person].status = if is_boarding { :aboard } else { :ashore }
    }
    14..=16 => @leave_or_return(person)
    17 => @change_shift(Shift.all[dice.below(2)])
    18 => {
      @menu[dish].is_retired = not @menu[dish].is_retired
      @cook.send(Server.dishes.set_retired(@menu[dish].id, @menu[dish].is_retired))
    }
    else => {
      wait(24h)
      @today += 1
    }
  }
}

// Returns all the verdicts that were given on the way.
fn sail(seed: u64, steps: Int) -> List<Verdict> {
  var notebook = Notebook(), dice = random.new(seed), verdicts = List<Verdict>()
  notebook.change_shift(:a)
  for _ in 0..steps {
    notebook.take_a_step(edit dice)
    verdicts.append(notebook.check_dishes())
  }

  notebook.check_dinners()
  verdicts
}

test "on any voyage, the server agrees with the notebook" (seed: u64) {
  set_time_limit(5m)
  play(() => { _ = sail(seed, 50) })
}

test "a long voyage meets every verdict" {
  set_time_limit(2m)
  play(() => { expect Set.of(sail(1, 150)) == Set.of(Verdict.all) })
}
