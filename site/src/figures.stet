// How scores, gaps and dates are written on every screen.
import icons { Icon }
import locale
import time
import ../../share/rest { Rest }
import ../../share/scores { Average }

pub fn days(count: Int) -> Text { count.with_noun("day", "days") }

pub fn day_text(date: time.Date) -> Text {
  "{locale.date(date, :short_weekday)}, {locale.date(date, :month_and_day)}"
}

pub view Stars(text: Str) {
  <span class="stars"><Icon name={icons.star}/>{text}</span>
}

pub view AverageScore(average: Average?) {
  if average is some(known) {
    <Stars text={known.text()}/>
  } else {
    <span class="muted">"Too few ratings"</span>
  }
}

pub view RestBadge(learned: Rest) {
  match learned {
    :suffers(finding) => <span class="badge warning">"Needs {days(finding.days)}"</span>
    :holds_up(gap) => <span class="badge success">"Fine after {days(gap)}"</span>
    :unknown => <span class="badge">"Still learning"</span>
  }
}
