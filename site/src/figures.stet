// How scores, gaps and dates are written on every screen.
import icons { Icon }
import locale
import time
import ../../share/rest { Rest }
import ../../share/scores { Average }
import ../../src/reports { Appetite }

pub fn days(count: Int) -> Text { count.with_noun("day", "days") }

pub fn ago(count: Int) -> Text {
  match count {
    0 => "today"
    1 => "yesterday"
    else => "{count} days ago"
  }
}

pub fn day_text(date: time.Date) -> Text {
  "{locale.date(date, :short_weekday)}, {locale.date(date, :month_and_day)}"
}

pub view Stars(text: Str) {
  <span class="stars"><Icon name={icons.star}/>{text}</span>
}

pub view AverageScore(average: Average?) {
  if average is some(known) {
    <Stars text={known.text()}/>
  } else {
    <span class="muted">"Too few ratings"</span>
  }
}

pub view RestBadge(learned: Rest) {
  match learned {
    :suffers(finding) => <span class="badge warning">"Needs {days(finding.days)}"</span>
    :holds_up(gap) => <span class="badge success">"Fine after {days(gap)}"</span>
    :unknown => <span class="badge">"Still learning"</span>
  }
}

// How far along someone is in a dish's rest, with a caption.
pub view RestMeter(appetite: Appetite, children: view()) {
  live since = appetite.days_since else 0
  live percent = if appetite.days_to_wait == 0 {
    100
  } else {
    100 * @since / (@since + appetite.days_to_wait)
  }

  <span class="rest-meter" class.ready={@percent == 100}>
    <span>children()</span>
    <span class="track"><span style.width="{@percent}%"></span></span>
  </span>
}
