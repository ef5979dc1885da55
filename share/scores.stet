// The scale that dinners are rated on.
pub type Score = Int where 1 <= it <= 5, "Choose a score from 1 to 5."

pub table meaning(score: Score) -> Str {
  1 => "Not again"
  2 => "Meh"
  3 => "All right"
  4 => "Good"
  5 => "Seconds!"
}
