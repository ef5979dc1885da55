// A run of days, for the plan and for "Was ashore". Each has its own limits on which days.
import calls
import time

// It includes both ends. A cook may send one that's backwards.
pub data Run { first: time.Date, last: time.Date }

pub fn Run.check_is_forwards(self) {
  if @last < @first {
    fail calls.invalid("The last day can't be before the first.")
  }
}
