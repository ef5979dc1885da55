import random
import ../share/scores { Average }

pub fn after(gap: Int?, scores: List<Score>) -> List<Tasting> {
  scores.map(score => Tasting { gap, score })
}

fn needed(tastings: [Tasting]) -> Int? {
  if learn(tastings) is :suffers(finding) { finding.days } else { none }
}

expect learn([]) is :unknown
expect learn(after(none, [5, 5, 5, 1, 1, 1])) is :unknown

test "the rest is halfway from the last gap that disappointed to the first that pleased" {
  tastings = after(20, [5, 4, 5]) + after(3, [2, 2, 3]) + after(13, [4, 5, 4]) + after(8, [3, 2, 2])
  expect learn(tastings) == :suffers(Finding {
    days: 11,
    too_soon: Average { tenths: 23, count: 6 },
    rested: Average { tenths: 45, count: 6 },
  })
}

test "a first serving, or one after years, counts as six weeks' rest" {
  expect needed(after(2, [2, 2, 2]) + after(each(none, some(42), some(9_000)), [5, 5, 5])) == 22
}

test "two ratings on either side are too few to learn from" {
  expect learn(after(2, [1, 1]) + after(20, [5, 5, 5, 5])) is :unknown
  expect learn(after(2, [1, 1, 1, 1]) + after(20, [5, 5])) is :unknown
}

test "a small drop takes more ratings to believe" {
  expect learn(after(2, List.filled(5, 3)) + after(10, List.filled(5, 4))) is :unknown
  expect needed(after(2, List.filled(6, 3)) + after(10, List.filled(6, 4))) == 6
}

test "a drop of under half a point doesn't count, however many ratings show it" {
  rested = after(10, List.filled(100, 4))
  expect needed(after(2, List.filled(50, 3)) + after(2, List.filled(50, 4)) + rested) == 6
  expect learn(after(2, List.filled(49, 3)) + after(2, List.filled(51, 4)) + rested) == :holds_up(2)
}

test "a dish only holds up as far as it has been tried" {
  expect learn(after(1, [4]) + after(4, [4, 5]) + after(20, [4, 4, 5])) == :holds_up(4)
  expect learn(after(7, [4, 4, 5]) + after(20, [4, 4, 5])) == :holds_up(7)
  expect learn(after(8, [4, 4, 5]) + after(20, [4, 4, 5])) is :unknown
}

test "a drop that's too weak to convince isn't hidden by other quick repeats" {
  rested = after(20, [4, 4, 4])
  expect learn(after(2, [3, 3, 3]) + rested) is :unknown
  expect learn(after(2, [3, 3, 3]) + after(each(3, 9), [3, 3, 3, 3]) + rested) is :unknown
}

test "after a weak drop, a dish can still hold up at a longer gap" {
  tastings = after(2, [3, 3, 3]) + after(5, [4, 4, 4, 4]) + after(20, [4, 4, 4])
  expect learn(tastings) == :holds_up(5)
}

test "a dish that's better the second day doesn't suffer" {
  expect learn(after(1, [5, 5, 5]) + after(20, [2, 2, 2])) == :holds_up(1)
}

type Gap = Int where 1 <= it <= 60

test "a finding's figures are those of the ratings on each side of its rest" (
  drawn: List<(Gap, Score)>,
) {
  // The fixed ratings make a finding likely.
  tastings =
    drawn.map(((gap, score)) => Tasting { gap, score }) + after(2, [1, 1, 1]) + after(30, [5, 5, 5])
  expect learn(tastings) == learn(tastings.reversed())
  :suffers(finding) = learn(tastings) else return
  soon = tastings.filter(it => (it.gap else never) < finding.days).map(it => it.score)
  rested = tastings.filter(it => (it.gap else never) >= finding.days).map(it => it.score)
  expect Tally.of(soon).average() == finding.too_soon
    and Tally.of(rested).average() == finding.rested
  expect finding.rested.tenths - finding.too_soon.tenths >= 5
  expect 2 <= finding.days <= 42
}

// Sixty ratings by diners who are a point off half of the time, of a dish that truly needs `rest`.
fn noisy_tastings(seed: Int, rest: Int) -> List<Tasting> {
  var dice = random.new(u64(seed)), tastings = List<Tasting>()
  for _ in 0..60 {
    gap = dice.below(30) + 1
    mood = dice.below(2) - dice.below(2)
    tastings.push(Tasting { gap, score: if gap < rest { 2 + mood } else { 4 + mood } })
  }

  tastings
}

test "through noise, a true rest is found, and one is seldom imagined" {
  seeds = List.filled_by(200, seed => seed)
  expect seeds.count(seed => needed(noisy_tastings(seed, 12)) is some(10..=14)) >= 190
  expect seeds.count(seed => needed(noisy_tastings(seed, 0)) is not none) <= 20
}
