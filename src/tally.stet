// Adding up scores.
import ../share/scores { Average, enough_ratings, Score }

pub data Tally { total: Int = 0, count: Int = 0 }

pub fn Tally.of(scores: [Score]) -> Tally {
  Tally { total: scores.sum(score => Int(score)), count: scores.size }
}

pub fn Tally.plus(self, other: Tally) -> Tally {
  Tally { total: @total + other.total, count: @count + other.count }
}

pub fn Tally.is_enough(self) -> Bool { @count >= enough_ratings }

pub fn Tally.average(self) -> Average? {
  claim (result is none) == (@count < 3)

  if not @is_enough() { return none }
  Average { tenths: (20 * @total + @count) / (2 * @count), count: @count }
}

expect Tally.of([5, 5]).average() is none
expect Tally.of([4, 4, 5]).average()?.text() == "4.3"
expect Tally.of([4, 4, 4, 5]).average()?.text() == "4.3"
expect Tally.of([4, 5, 5]).average()?.text() == "4.7"
