// The scale that dinners are rated on.
pub type Score = Int where 1 <= it <= 5, "Choose a score from 1 to 5."

pub table meaning(score: Score) -> Str {
  1 => "Not again"
  2 => "Meh"
  3 => "All right"
  4 => "Good"
  5 => "Seconds!"
}

// An average of fewer ratings than this says little, and gives away who said what.
pub const enough_ratings = 3

// An average score, to the nearest tenth, and how many ratings it's of.
pub data Average { tenths: Int, count: Int } where count >= enough_ratings

pub fn Average.text(self) -> Text { "{@tenths / 10}.{@tenths % 10}" }
