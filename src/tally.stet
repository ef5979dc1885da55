// Adding up scores.
import ../share/scores { Average, enough_ratings, Score }

pub data Tally { total: Int = 0, count: Int = 0 } where total >= 0

pub fn Tally.of(scores: [Score]) -> Tally {
  Tally { total: scores.sum(score => Int(score)), count: scores.size }
}

pub fn Tally.plus(self, other: Tally) -> Tally {
  Tally { total: @total + other.total, count: @count + other.count }
}

pub fn Tally.is_enough(self) -> Bool { @count >= enough_ratings }

// Whether `average` is total / count to the nearest tenth. A half goes up, so 3.45 is 3.5.
pub spec fn is_average_of(average: Average, total: Int, count: Int) -> Bool {
  average.count == count
    and (2 * average.tenths - 1) * count <= 20 * total < (2 * average.tenths + 1) * count
}

pub fn Tally.average(self) -> Average? {
  claim (result is none) == (@count < 3)
  claim if result is some(average) { is_average_of(average, @total, @count) }

  if not @is_enough() { return none }
  Average { tenths: (20 * @total + @count) / (2 * @count), count: @count }
}

expect Tally.of([5, 5]).average() is none
expect Tally.of([4, 4, 5]).average()?.text() == "4.3"
expect Tally.of([4, 4, 4, 5]).average()?.text() == "4.3"
expect Tally.of([4, 5, 5]).average()?.text() == "4.7"
