// What the ratings have shown about how long a dish needs to rest.
import ./scores { Average }

// Until its ratings say otherwise, a dish gets a week.
pub const usual_rest = 7

// After six weeks, a dish is as new as it was the first time.
pub const full_rest = 42

pub type RestDays = Int where 1 <= it <= full_rest

pub type Rest =
  | unknown
  | holds_up(days: RestDays)  // It has come back this quickly, and was liked as much.
  | suffers(Finding)

// Those who had the dish again in under `days` gave it `too_soon`, and the others gave it `rested`.
pub data Finding {
  days: RestDays,
  too_soon: Average,
  rested: Average,
  leaves_out_next_day: Bool = false,  // The drop only shows without the ratings after 1 day.
}

pub fn Rest.days(self) -> Int {
  match self {
    :unknown => usual_rest
    :holds_up(days) => days
    :suffers(finding) => finding.days
  }
}
