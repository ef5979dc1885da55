// Whether a dish suits the people who are aboard.
import extra/text_order
import ../share/scores { Average }
import ./gaps { ate, Day }
import ./tally { is_average_of }
import ./track_record { TrackRecord }

// A dish is well liked if its average is shown as 3.5 or more, which takes 3.45 before rounding.
pub fn is_well_liked(liking: Average?) -> Bool { liking is some(liked) and liked.tenths >= 35 }

// A key for sorting dishes: the best liked as shown comes first, and ties go by name.
pub fn best_liked_first(liking: Average?, name: Str) -> (Int, Text) {
  (-(liking?.tenths else 0), text_order.sort_key(name))
}

pub type Verdict =
  | suggested
  | too_soon  // It suffers from quick repeats, and this would be one.
  | just_had  // This would be a quicker repeat than it's known to bear.
  | not_loved
  | unrated

// A serving today counts, as 0 days ago.
pub fn days_since(record: TrackRecord, person: Str, today: Day) -> Int? {
  today - (try gaps.last_serving(record.dinners, person, record.dish_id, today + 1))
}

pub fn days_to_wait(record: TrackRecord, person: Str, today: Day) -> Int {
  claim result >= 0 and (result == 0) == is_rested_for(record, person, today)

  since = days_since(record, person, today) else return 0
  max(0, record.rest.days() - since)
}

pub spec fn is_rested_for(record: TrackRecord, person: Str, today: Day) -> Bool {
  every dinner in record.dinners {
    if ate(dinner, person, record.dish_id) and dinner.date.day_number() <= today {
      today - dinner.date.day_number() >= record.rest.days()
    }
  }
}

pub fn verdict(record: TrackRecord, aboard: [Text], today: Day) -> Verdict {
  spec is_rested = every person in aboard { is_rested_for(record, person, today) }
  claim (result is :suggested)
    == (is_rested and record.liking is some(liked) and liked.tenths >= 35)
  claim (result is :too_soon) == (not is_rested and record.rest is :suffers(_))

  if aboard.any(person => days_to_wait(record, person, today) > 0) {
    return if record.rest is :suffers(_) { :too_soon } else { :just_had }
  }

  if record.liking is none { return :unrated }
  if is_well_liked(record.liking) { :suggested } else { :not_loved }
}

// The same line, drawn in the scores themselves and not in their rounded average.
pub proof fn well_liked_from_3_45(
  record: TrackRecord,
  aboard: [Text],
  today: Day,
  total: Int,
  count: Int,
) {
  require record.liking is some(liking) and is_average_of(liking, total, count)
  require every person in aboard { is_rested_for(record, person, today) }

  claim (verdict(record, aboard, today) is :suggested) == (100 * total >= 345 * count)
}

// However often a dish has been served, it isn't held back for people who never ate it.
pub proof fn never_too_soon_for_newcomers(record: TrackRecord, aboard: [Text], today: Day) {
  require every person in aboard {
    every dinner in record.dinners { not dinner.diners.has(person) }
  }

  claim verdict(record, aboard, today) is not (:too_soon | :just_had)
}
