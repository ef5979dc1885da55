import random
import ../share/scores { Average }

pub fn after(gap: Int?, scores: List<Score>) -> List<Tasting> {
  scores.map(score => Tasting { gap, score })
}

fn needed(tastings: [Tasting]) -> Int? {
  if learn(tastings) is :suffers(finding) { finding.days } else { none }
}

expect learn([]) is :unknown
expect learn(after(none, [5, 5, 5, 1, 1, 1])) is :unknown

test "the rest is halfway from the last gap that disappointed to the first that pleased" {
  tastings = after(20, [5, 4, 5]) + after(3, [2, 2, 3]) + after(13, [4, 5, 4]) + after(8, [3, 2, 2])
  expect learn(tastings) == :suffers(Finding {
    days: 11,
    too_soon: Average { tenths: 23, count: 6 },
    rested: Average { tenths: 45, count: 6 },
  })
}

test "a first serving, or one after years, counts as six weeks' rest" {
  expect needed(after(2, [2, 2, 2]) + after(each(none, some(42), some(9_000)), [5, 5, 5])) == 22
}

test "two ratings on either side are too few to learn from" {
  expect learn(after(2, [1, 1]) + after(20, [5, 5, 5, 5])) is :unknown
  expect learn(after(2, [1, 1, 1, 1]) + after(20, [5, 5])) is :unknown
}

test "a small drop takes more ratings to believe" {
  expect learn(after(2, List.filled(5, 3)) + after(10, List.filled(5, 4))) is :unknown
  expect needed(after(2, List.filled(6, 3)) + after(10, List.filled(6, 4))) == 6
}

// Whether a dish suffers if `rested` ratings are all 5s, and `soon` quick repeats are each given 5
// too, but for `lost` points between them.
fn convinces_with(soon: Int, rested: Int, lost: Int) -> Bool {
  lower = List.filled_by(soon, i => Score(5 - (lost + i) / soon))
  needed(after(2, lower) + after(10, List.filled(rested, 5))) is not none
}

// The figures in README.md, from both sides of the line.
test convinces_with {
  3, 3, 4    => false
  3, 3, 5    => true
  6, 6, 5    => false
  6, 6, 6    => true
  12, 12, 8  => false
  12, 12, 9  => true
  24, 23, 12 => false
  24, 24, 12 => true
  3, 1000, 3 => false
  3, 1000, 4 => true
}

test "a drop of under half a point doesn't count, however many ratings show it" {
  rested = after(10, List.filled(100, 4))
  expect needed(after(2, List.filled(50, 3)) + after(2, List.filled(50, 4)) + rested) == 6
  expect learn(after(2, List.filled(49, 3)) + after(2, List.filled(51, 4)) + rested) == :holds_up(2)
}

test "a dish only holds up as far as it has been tried" {
  expect learn(after(1, [4]) + after(4, [4, 5]) + after(20, [4, 4, 5])) == :holds_up(4)
  expect learn(after(7, [4, 4, 5]) + after(20, [4, 4, 5])) == :holds_up(7)
  expect learn(after(8, [4, 4, 5]) + after(20, [4, 4, 5])) is :unknown
}

test "a drop that's too weak to convince isn't hidden by other quick repeats" {
  rested = after(20, [4, 4, 4])
  expect learn(after(2, [3, 3, 3]) + rested) is :unknown
  expect learn(after(2, [3, 3, 3]) + after(each(3, 9), [3, 3, 3, 3]) + rested) is :unknown
}

test "after a weak drop, a dish can still hold up at a longer gap" {
  tastings = after(2, [3, 3, 3]) + after(5, [4, 4, 4, 4]) + after(20, [4, 4, 4])
  expect learn(tastings) == :holds_up(5)
}

test "a dish that's better the second day doesn't suffer" {
  expect learn(after(1, [5, 5, 5]) + after(20, [2, 2, 2])) == :holds_up(1)
}

type Gap = Int where 1 <= it <= 60

test "a finding's figures are those of the ratings on each side of its rest" (
  drawn: List<(Gap, Score)>,
) {
  // The fixed ratings make a finding likely.
  tastings =
    drawn.map(((gap, score)) => Tasting { gap, score }) + after(2, [1, 1, 1]) + after(30, [5, 5, 5])
  expect learn(tastings) == learn(tastings.reversed())
  :suffers(finding) = learn(tastings) else return
  shortest = if finding.leaves_out_next_day { 2 } else { 1 }
  soon = tastings.filter(it => shortest <= (it.gap else never) < finding.days).map(it => it.score)
  rested = tastings.filter(it => (it.gap else never) >= finding.days).map(it => it.score)
  expect Tally.of(soon).average() == finding.too_soon
    and Tally.of(rested).average() == finding.rested
  expect finding.rested.tenths - finding.too_soon.tenths >= 5
  expect 2 <= finding.days <= 42
}

// Sixty ratings by diners who are a point off half of the time, of a dish that truly needs `rest`.
fn noisy_tastings(seed: Int, rest: Int) -> List<Tasting> {
  var dice = random.new(u64(seed)), tastings = List<Tasting>()
  for _ in 0..60 {
    gap = dice.below(30) + 1
    mood = dice.below(2) - dice.below(2)
    tastings.push(Tasting { gap, score: if gap < rest { 2 + mood } else { 4 + mood } })
  }

  tastings
}

test "through noise, a true rest is found, and one is seldom imagined" {
  seeds = List.filled_by(200, seed => seed)

  // Noise can show the second search a step too, but that only ever makes the rest too long.
  rests = seeds.map(seed => needed(noisy_tastings(seed, 12)))
  expect rests.count(it => it is some(10..=14)) >= 188 and rests.all(it => it is some(10..=42))
  expect seeds.count(seed => needed(noisy_tastings(seed, 0)) is not none) <= 20
}

// ## A plain model
// This follows README.md day by day, and shares no code with the program.

pub fn plain_gap(tasting: Tasting) -> Int {
  if tasting.gap is some(gap) and gap < 42 { gap } else { 42 }
}

// The scores that were given after a gap of `shortest` to `longest` days.
pub fn scores_from(tastings: [Tasting], shortest: Int, longest: Int) -> List<Int> {
  tastings.filter(it => shortest <= plain_gap(it) <= longest).map(it => Int(it.score))
}

pub fn plain_average(given: [Int]) -> Average? {
  if given.size < 3 { return none }
  tenths = List.filled_by(51, n => n).min_by(n => ((n * given.size - 10 * given.sum()).abs(), -n))
  Average { tenths: try tenths, count: given.size }
}

// In thousandths of a point. It's none unless there are three ratings on each side.
fn plain_drop(soon: [Int], rested: [Int]) -> Int? {
  if soon.size < 3 or rested.size < 3 { return none }
  soon.sum(low => rested.sum(high => 1000 * (high - low))) / (soon.size * rested.size)
}

// The rest that the most convincing step gives, if any convinces.
fn plain_step(tastings: [Tasting]) -> Int? {
  var strongest = 2_999_999, found: Int? = none
  for day in 1..42 {
    (soon, rested) = (scores_from(tastings, 1, day), scores_from(tastings, day + 1, 42))
    drop = plain_drop(soon, rested) else continue
    weight = drop * drop * soon.size * rested.size / tastings.size
    if drop < 500 or weight <= strongest { continue }
    next = tastings.map(plain_gap).filter(gap => gap > day).min() else never
    strongest = weight
    found = (day + next + 1) / 2
  }

  found
}

// The rest that each search gives.
fn plain_steps(tastings: [Tasting]) -> List<Int> {
  days = plain_step(tastings) else return []
  [days] + plain_steps(tastings.filter(it => plain_gap(it) >= days))
}

pub fn plain_rest(tastings: [Tasting]) -> Rest {
  for shortest in [1, 2] {
    days = plain_steps(tastings.filter(it => plain_gap(it) >= shortest)).last() else continue
    return :suffers(Finding {
      days,
      too_soon: plain_average(scores_from(tastings, shortest, days - 1)) else never,
      rested: plain_average(scores_from(tastings, days, 42)) else never,
      leaves_out_next_day: shortest == 2,
    })
  }

  for day in 1..=7 {
    soon = scores_from(tastings, 1, day)
    waits = List.filled_by(42 - day, n => day + 1 + n)
    drops = waits.filter_map(wait => plain_drop(soon, scores_from(tastings, wait, 42)))
    if drops.max() is some(worst) and worst < 500 { return :holds_up(day) }
  }

  :unknown
}

test "any ratings teach what they teach the plain model" (drawn: List<(Gap?, List<Score>)>) {
  tastings = drawn.flat_map(((gap, given)) => after(gap, given))
  expect learn(tastings) == plain_rest(tastings)
}

// Up to 60 ratings at a few gaps, of a dish that's a little worse under some gap. Such drops are
// close to every threshold.
fn borderline_tastings(seed: Int) -> List<Tasting> {
  gaps = [some(1), some(2), some(6), some(7), some(8), some(15), some(41), some(42), some(43), none]
  var dice = random.new(u64(seed)), tastings = List<Tasting>()
  (rest, boredom) = (dice.below(20), dice.below(3) + 1)
  for _ in 0..dice.below(61) {
    gap = gaps[dice.below(gaps.size)]
    lost = if gap is some(days) and days < rest { dice.below(boredom) } else { 0 }
    tastings.push(Tasting { gap, score: 5 - dice.below(3) - lost })
  }

  tastings
}

test "borderline dishes get the plain model's answer, and each kind of answer is common" {
  var answers = List<Rest>()
  for seed in 0..1000 {
    tastings = borderline_tastings(seed)
    answers.push(learn(tastings))
    expect answers[seed] == plain_rest(tastings)
  }

  expect answers.count(it => it is :suffers(_)) >= 150
  expect answers.count(it => it is :suffers(finding) and finding.leaves_out_next_day) >= 10
  expect answers.count(it => it is :holds_up(_)) >= 150
  expect answers.count(it => it is :unknown) >= 150
}

test "a dish that suffers without next-day ratings suffers with any that are added" (
  seed: u16,
  leftovers: List<Score>,
) {
  others = borderline_tastings(seed).filter(it => it.gap != 1)
  if needed(others) is not none { expect needed(others + after(1, leftovers)) is not none }
}

// Up to 120 ratings of a dish that goes from 1 to 3, 4 and 5 at three gaps. A tenth are random.
fn staged_tastings(seed: Int) -> List<Tasting> {
  gaps = [some(1), some(2), some(3), some(6), some(7), some(15), some(41), some(42), some(43), none]
  var dice = random.new(u64(seed)), tastings = List<Tasting>()
  stages = List.filled_by(3, _ => gaps[dice.below(gaps.size)] else 42)
  for _ in 0..dice.below(121) {
    gap = gaps[dice.below(gaps.size)]
    usual = [1, 3, 4, 5][stages.count(stage => (gap else 42) >= stage)]
    tastings.push(Tasting {
      gap,
      score: if dice.below(10) == 0 { dice.below(5) + 1 } else { usual },
    })
  }

  tastings
}

test "dishes that recover in stages get the plain model's answer, after any number of searches" {
  var step_counts = List<Int>()
  for seed in 0..500 {
    tastings = staged_tastings(seed)
    expect learn(tastings) == plain_rest(tastings)
    step_counts.push(plain_steps(tastings).size)
  }

  for steps in 0..=3 { expect step_counts.count(it => it == steps) >= 5 }
}

test "of two steps that are equally convincing, the earlier counts, and the later is judged afresh" {
  close = after(4, [3, 3, 3]) + after(10, [4, 4, 4]) + after(30, [5, 5, 5])
  expect needed(close) == 7
  expect needed(after(1, List.filled(9, 1)) + close) == 7
  expect needed(after(2, [1, 1, 1]) + after(10, [3, 3, 3]) + after(30, [5, 5, 5])) == 20
}

test "a dish that recovers in two steps rests for both, though the first is more convincing" {
  half_recovered = after(3, List.filled(6, 3)) + after(20, List.filled(6, 5))
  expect needed(half_recovered) == 12
  expect needed(half_recovered + after(1, List.filled(6, 1))) == 12
}

test "a dish is searched in stages without its leftovers too" {
  staged = after(2, [1, 1, 1]) + after(10, [3, 3, 3]) + after(30, [5, 5, 5])
  expect learn(after(1, List.filled(60, 5)) + staged) == :suffers(Finding {
    days: 20,
    too_soon: Average { tenths: 20, count: 6 },
    rested: Average { tenths: 50, count: 3 },
    leaves_out_next_day: true,
  })
}

// A limit that README.md owns up to.
test "leftovers that are eaten later than the next day can still hide a drop" {
  bored = after(4, List.filled(6, 3)) + after(20, List.filled(30, 5))
  expect needed(after(1, List.filled(24, 5)) + bored) == 12
  expect learn(after(2, List.filled(24, 5)) + bored) == :holds_up(2)
}

// A limit that README.md owns up to.
test "a later step has to convince without the ratings before the first" {
  dull = after(1, [4, 4, 4]) + after(3, [4, 4, 4]) + after(20, List.filled(6, 5))
  expect needed(dull) == 12
  expect needed(dull + after(1, List.filled(6, 1))) == 2
}
