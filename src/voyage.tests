// Made-up voyages, played on the real server and in a plain notebook, which have to agree. People
// eat different dinners and skip ratings, and the log is written out of order and corrected.
// Meanwhile the cook keeps changing the plan, and takes people off the days that they were ashore.
import calls { Edit, Seen }
import random
import server/scenarios { TestClient, wait }
import ../share/rest { Rest }
import ../share/scores { Average, Score }
import ../share/shifts { Shift }
import ./advice { Verdict }
import ./ashore
import ./crew
import ./dinners
import ./dishes
import ./ferry { days_ago, dinner_of, hire, hire_cook, Sailor, signed_in }
import ./filling { Filled }
import ./learning { plain_average, plain_rest, scores_from, Tasting }
import ./logbook
import ./main { play }
import ./people
import ./plan
import ./reports { Appetite }
import ./spell { run }
import ./state { Status }
import ./stores
import ./tonight

with scenarios

data Hand { name: Text, sailor: Sailor, shift: Shift, status: Status = :ashore }
data MenuItem { name: Text, id: Text, is_retired: Bool = false }

// Dishes and people are given by their positions in the notebook. `scores` has each diner.
data Meal { id: Text, dish: Int, day: Int, scores: Map<Int, Score?> }

data Notebook {
  cook: TestClient,
  hands: List<Hand>,
  menu: List<MenuItem>,
  meals: List<Meal> = [],
  today: Int = 0,
  planned: Map<Int, Int> = Map(),      // each day's dish
  lists: Map<Int, List<Int>> = Map(),  // who is expected on each day
}

fn Notebook.new() -> Notebook {
  cook = hire_cook()

  // The cook and the admin are in the crew too, though they stay ashore here.
  staff = cook.send(Server.crew.list())
    .map(it => Hand { name: it.name, sailor: Sailor { client: cook, id: it.id }, shift: :relief })
  shifts = [("Eva", Shift.a), ("Jon", :b), ("Liv", :a), ("Ola", :b), ("Per", :relief)]
  diners = shifts.map(((name, shift)) => Hand { name, sailor: hire(name, shift), shift })
  Notebook {
    hands: diners + staff,
    menu: ["Tacos", "Fish soup", "Komle"].map(name => MenuItem {
      name,
      id: cook.send(Server.dishes.add(name)),
    }),
    cook,
  }
}

// ## What the notebook says

fn Notebook.gap(self, person: Int, dish: Int, day: Int) -> Int? {
  eaten = @meals.filter(meal => meal.dish == dish and meal.day < day and meal.scores.has(person))
  eaten.map(meal => day - meal.day).min()
}

fn Notebook.tastings(self, dish: Int) -> List<Tasting> {
  var tastings = List<Tasting>()
  for meal in @meals.filter(it => it.dish == dish) {
    for person, given in meal.scores {
      score = given else continue
      tastings.push(Tasting { gap: @gap(person, dish, meal.day), score })
    }
  }

  tastings
}

fn days_needed(learned: Rest) -> Int {
  match learned {
    :unknown => 7
    :holds_up(days) => days
    :suffers(finding) => finding.days
  }
}

fn Notebook.liking(self, dish: Int) -> Average? {
  tastings = @tastings(dish)
  rested_from = if plain_rest(tastings) is :suffers(finding) { finding.days } else { 1 }
  plain_average(scores_from(tastings, rested_from, 42))
}

fn Notebook.appetites(self, dish: Int, learned: Rest) -> List<Appetite> {
  needed = days_needed(learned)
  var found = List<Appetite>()
  for person, hand in @hands {
    if hand.status is :left { continue }
    days_since = @gap(person, dish, @today + 1).map(days => days - 1)
    found.push(Appetite {
      id: hand.sailor.id,
      name: hand.name,
      is_aboard: hand.status is :aboard,
      days_since,
      days_to_wait: if days_since is some(days) and days < needed { needed - days } else { 0 },
    })
  }

  found.sorted_by(it => (it.days_since else 9_999, it.name[..]))
}

fn plain_verdict(learned: Rest, liking: Average?, aboard: [Appetite]) -> Verdict {
  match (aboard.all(it => it.days_to_wait == 0), learned, liking?.tenths) {
    (false, :suffers(_), _) => :too_soon
    (false, _, _) => :just_had
    (true, _, none) => :unrated
    (true, _, some(35..=50)) => :suggested
    else => :not_loved
  }
}

// ## What the notebook says of the plan

fn Notebook.expected(self, day: Int) -> List<Int> {
  if day > @today { return @lists.get(day) else [] }
  List.filled_by(@hands.size, it => it).filter(it => @hands[it].status is :aboard)
}

fn Notebook.is_logged(self, day: Int) -> Bool { @meals.any(meal => meal.day == day) }

fn Notebook.dish_on(self, day: Int) -> Int? {
  if @is_logged(day) { none } else { @planned.get(day) }
}

fn Notebook.servings(self, person: Int, dish: Int) -> List<Int> {
  var days =
    @meals.filter(meal => meal.dish == dish and meal.scores.has(person)).map(meal => meal.day)
  for day in @today..=@today + 27 {
    if @dish_on(day) == dish and @expected(day).has(person) { days.push(day) }
  }

  days
}

// The names of those for whom the day's dish is too soon, and the day when the last rest ends.
fn Notebook.warning(self, day: Int) -> (List<Text>, Int)? {
  dish = try @dish_on(day)
  needed = days_needed(plain_rest(@tastings(dish)))
  var names = Set<Text>(), ends = List<Int>()
  for person in @expected(day) {
    for served in @servings(person, dish).filter(it => 0 < day - it < needed) {
      _ = names.add(@hands[person].name)
      ends.push(served + needed)
    }
  }

  (names.keys().sorted(), try ends.max())
}

fn Notebook.choice(self, day: Int) -> Int? {
  var ranked = List<(Int, Int, Text, Int)>()
  for dish, item in @menu {
    tenths = @liking(dish)?.tenths else 0
    needed = days_needed(plain_rest(@tastings(dish)))
    away = @expected(day).flat_map(person => @servings(person, dish)).map(it => (it - day).abs())
    if not item.is_retired and tenths >= 35 and away.all(it => it >= needed and it >= 3) {
      ranked.push((-((away + [14]).min() else never), -tenths, copy item.name, dish))
    }
  }

  ranked.sorted().first()?.3
}

// ## Comparing it with the server

// Returns tonight's verdicts.
fn Notebook.check_dishes(self) -> List<Verdict> {
  candidates = @cook.send(Server.tonight.outlook()).candidates
  for dish, item in @menu {
    (report, tastings) = (@cook.send(Server.reports.one(item.id)), @tastings(dish))
    learned = plain_rest(tastings)
    rested_from = if learned is :suffers(finding) { finding.days } else { 1 }
    liking = @liking(dish)
    expect report.dish.rest == learned and report.dish.liking == liking
    expect report.appetites == @appetites(dish, learned)

    days = @meals.filter(meal => meal.dish == dish).map(meal => meal.day)
    expect report.dish.times_served == days.size
    expect report.dish.last_served == days.max().map(day => days_ago(-day))

    expect report.points.sum(it => it.average.count)
      == if liking is none { 0 } else { tastings.size }
    for at, point in report.points {
      expect plain_average(scores_from(tastings, point.shortest, point.longest)) == point.average
      expect at == 0 or report.points[at - 1].longest < point.shortest
      expect if point.is_too_soon {
        point.longest < rested_from
      } else {
        point.shortest >= rested_from
      }
    }

    aboard = report.appetites.filter(it => it.is_aboard)
    judged = candidates.filter(it => it.dish.id == item.id)
    expect judged.size == if item.is_retired or aboard.is_empty() { 0 } else { 1 }
    for candidate in judged {
      expect candidate.dish == report.dish and candidate.appetites == aboard
      expect candidate.verdict == plain_verdict(learned, liking, aboard)
    }
  }

  candidates.map(it => it.verdict)
}

fn Notebook.check_dinners(self) {
  for meal in @meals {
    entry = @cook.send(Server.logbook.entry(meal.id))
    expect entry.places.map(it => (copy it.name, it.gap, it.rating?.score)) == meal.scores.map(
      (person, score) => (copy @hands[person].name, @gap(person, meal.dish, meal.day), score)
    )
    expect entry.average == plain_average(meal.scores.values().filter_map(score => Int(try score)))
  }
}

fn Notebook.check_plan(self) {
  shown = @cook.send(Server.plan.days())
  expect shown.size == 28 and @cook.send(Server.plan.for_today()) == shown[0].planned
  for ahead, row in shown {
    day = @today + ahead
    expect row.date == days_ago(-day)
    expect row.expected.map(it => copy it.name)
      == @expected(day).map(it => copy @hands[it].name).sorted()
    expect row.served.size == @meals.count(meal => meal.day == day)
    expect row.planned.map(it => (copy it.dish.name, it.dish.is_retired))
      == @dish_on(day).map(dish => (copy @menu[dish].name, @menu[dish].is_retired))
    expect row.planned?.warning.map(it => (it.people.map(guest => copy guest.name), it.until))
      == @warning(day).map(((names, until)) => (copy names, days_ago(-until)))
  }
}

fn Notebook.check_stores(self, days: [Int]) {
  var wanted = List<(Text, Int)>()
  for dish, item in @menu {
    its_days = days.filter(day => @dish_on(day) == dish)
    if not its_days.is_empty() {
      wanted.push((copy item.name, its_days.sum(day => @expected(day).size)))
    }
  }

  shown = @cook.send(Server.stores.list(run(days[0], days[days.size - 1])))
  expect shown.orders.map(it => (copy it.dish, it.portions)) == wanted.sorted()
  expect shown.without_dish
    == days
      .filter(
        day => not @expected(day).is_empty() and not @planned.has(day) and not @is_logged(day)
      )
      .map(day => days_ago(-day))
}

// ## What happens on a voyage

fn Notebook.details(self, meal: Meal) -> dinners.Details {
  diners = meal.scores.keys().map(person => copy @hands[person].sailor)
  dinner_of(@menu[meal.dish].name, -meal.day, diners)
}

// Logs a meal, or corrects the one at `at`. The server has to refuse just a dish's second of a day.
fn Notebook.save(edit self, meal: Meal, at: Int? = none) {
  saved = Meal {
    ..meal,
    id: @send(meal, at) catch e {
      expect @clashes(meal) and e.message.contains("already logged for that day")
      return
    },
  }

  expect not @clashes(meal)
  if at is some(place) { @meals[place] = saved } else { @meals.push(saved) }
}

fn Notebook.send(self, meal: Meal, at: Int?) -> Text {
  place = at else return @cook.send(Server.dinners.log(@details(meal)))
  _ = @cook.send(Server.dinners.correct(meal.id, Edit.of(@details(@meals[place]), @details(meal))))
  meal.id
}

fn Notebook.clashes(self, meal: Meal) -> Bool {
  @meals.any(other => other.id != meal.id and other.dish == meal.dish and other.day == meal.day)
}

// Most of a meal's diners rate it. Only fish soup bores them, and nobody much likes komle.
fn Notebook.rate(edit self, at: Int, edit dice: random.Rng) {
  meal = copy @meals[at]
  for person, given in meal.scores {
    if given is not none or @hands[person].status is :left or dice.below(4) == 0 { continue }
    is_bored = meal.dish == 1 and @gap(person, meal.dish, meal.day) is some(1..=9)
    score = Score(dice.below(3) + if is_bored { 1 } else if meal.dish == 2 { 2 } else { 3 })
    @hands[person].sailor.rate(meal.id, score)
    @meals[at].scores[person] = some(score)
  }
}

fn Notebook.leave_or_return(edit self, person: Int) {
  edit hand = @hands[person]
  is_leaving = hand.status is not :left
  @cook.send(Server.people.set_disabled(hand.sailor.id, is_leaving))
  hand.status = if is_leaving { :left } else { :ashore }
  if not is_leaving { hand.sailor.client = signed_in(hand.name) }
  for day in @lists.keys() { @lists[day].retain(other => other != person) }
}

fn Notebook.change_shift(edit self, arriving: Shift) {
  @cook.send(Server.crew.change_shift(arriving))
  for edit hand in @hands {
    if hand.status is :left or hand.shift is :relief { continue }
    hand.status = if hand.shift == arriving { :aboard } else { :ashore }
  }
}

fn Notebook.take_a_step(edit self, edit dice: random.Rng) {
  (person, dish, day) = (dice.below(5), dice.below(3), @today - dice.below(70))
  at = dice.below(max(1, @meals.size))
  match if @meals.is_empty() { 0 } else { dice.below(20) } {
    0..=9 => {
      diners = List.filled_by(5, it => it).filter(it => it == person or dice.below(2) == 0)
      @save(Meal { id: "", dish, day, scores: Map.of(diners, it => (it, none)) })
      @rate(@meals.size - 1, edit dice)
    }
    10 => @save(Meal { ..@meals[at], day }, at: at)
    11 => {
      var meal = copy @meals[at]
      _ = meal.scores.get_or_insert(person, none)
      meal.scores.retain((diner, score) => diner == person or score is not none)
      @save(meal, at: at)
    }
    12 => @rate(at, edit dice)
    13 => {
      entry = @cook.send(Server.logbook.entry(@meals.remove(at).id))
      @cook.send(Server.dinners.delete(Seen.of(entry.deletion else never)))
    }
    14 | 15 if @hands[person].status is not :left => {
      is_boarding = @hands[person].status is :ashore
      @cook.send(Server.crew.set_aboard(@hands[person].sailor.id, is_boarding))
      @hands[person].status = if is_boarding { :aboard } else { :ashore }
    }
    14..=16 => @leave_or_return(person)
    17 => @change_shift(Shift.all[dice.below(2)])
    18 => {
      @menu[dish].is_retired = not @menu[dish].is_retired
      @cook.send(Server.dishes.set_retired(@menu[dish].id, @menu[dish].is_retired))
    }
    else => {
      wait(24h)
      @today += 1
    }
  }
}

// Some of these runs are backwards, too long, or end on a day that hasn't come.
fn Notebook.was_ashore(edit self, edit dice: random.Rng) {
  (person, last) = (dice.below(5), @today + 2 - dice.below(50))
  first = last + 2 - dice.below(34)
  call = Server.ashore.take_off(@hands[person].sailor.id, days_ago(-first), days_ago(-last))
  if last < first or last > @today or last - first + 1 > 28 {
    expect @cook.send(call) fails e and e.kind is :invalid
  } else {
    var count = 0, stays = List<(Text, ashore.Hindrance)>()
    for edit meal in @meals {
      if meal.day < first or meal.day > last { continue }
      match meal.scores.get(person) {
        none => {}
        some(some(_)) => stays.push((copy meal.id, :has_rated))
        some(none) if meal.scores.size == 1 => stays.push((copy meal.id, :is_only_diner))
        some(none) => {
          meal.scores.retain((diner, _) => diner != person)
          count += 1
        }
      }
    }

    outcome = @cook.send(call)
    expect outcome.count == count and outcome.still_listed.size == stays.size
    expect outcome.still_listed.all(it => stays.has((copy it.id, it.reason)))
  }

  @check_dinners()
}

fn Notebook.set_dish(edit self, day: Int, dish: Int?) {
  change =
    Edit.of(@planned.get(day).map(it => copy @menu[it].id), dish.map(it => copy @menu[it].id))
  is_refused = @is_logged(day) or (dish is some(chosen) and @menu[chosen].is_retired)
  reply = @cook.post_call(Server.plan.set_dish(days_ago(-day), change))
  expect (reply.status() == 200) == not is_refused
  if is_refused { return }
  if dish is some(chosen) { @planned[day] = chosen } else { _ = @planned.swap_remove(day) }
}

fn Notebook.set_lists(edit self, days: [Int], people: List<Int>) {
  ids = people.map(it => copy @hands[it].sailor.id)
  is_refused = days.has(@today) or people.any(it => @hands[it].status is :left)
  reply = @cook.post_call(Server.plan.set_expected(ids, run(days[0], days[days.size - 1])))
  expect (reply.status() == 200) == not is_refused
  if is_refused { return }
  for day in days { @lists[day] = people }
}

fn Notebook.fill(edit self, days: [Int]) {
  var outcome = Filled {}
  for day in days {
    if @is_logged(day) or @planned.has(day) { continue }
    if @expected(day).is_empty() {
      outcome.without_people.push(days_ago(-day))
    } else if @choice(day) is some(dish) {
      @planned[day] = dish
      outcome.count += 1
    } else {
      outcome.none_qualified.push(days_ago(-day))
    }
  }

  // Whatever it chooses, filling brings no warning and changes none.
  before = @cook.send(Server.plan.days()).map(it => copy it.planned?.warning)
  expect @cook.send(Server.plan.fill(run(days[0], days[days.size - 1]))) == outcome
  expect @cook.send(Server.plan.days()).map(it => copy it.planned?.warning) == before
}

// Runs often start near today, where the plan meets the log.
fn Notebook.change_the_plan(edit self, edit dice: random.Rng) {
  ahead = dice.below(1 + dice.below(28))
  days = List.filled_by(1 + dice.below(28 - ahead), it => @today + ahead + it)
  match dice.below(6) {
    0 => @set_dish(days[0], dice.below(3))
    1 | 2 => @set_dish(days[0], none)
    3 | 4 => @set_lists(days, List.filled_by(5, it => it).filter(_ => dice.below(3) == 0))
    else => @fill(days)
  }

  @check_stores(days)
}

// Returns all the verdicts that were given on the way.
fn sail(seed: u64, steps: Int) -> List<Verdict> {
  var notebook = Notebook(), dice = random.new(seed), verdicts = List<Verdict>()
  var plan_dice = random.new(~seed), ashore_dice = random.new(seed +% 1)
  notebook.change_shift(:a)
  for _ in 0..steps {
    notebook.take_a_step(edit dice)
    if ashore_dice.below(5) == 0 { notebook.was_ashore(edit ashore_dice) }
    notebook.check_plan()
    notebook.change_the_plan(edit plan_dice)
    notebook.check_plan()
    verdicts.append(notebook.check_dishes())
  }

  notebook.check_dinners()
  verdicts
}

test "on any voyage, the server agrees with the notebook" (seed: u64) {
  set_time_limit(5m)
  play(() => { _ = sail(seed, 50) })
}

test "a long voyage meets every verdict" {
  set_time_limit(2m)
  play(() => { expect Set.of(sail(1, 150)) == Set.of(Verdict.all) })
}
