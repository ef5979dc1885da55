// A dish's scores, drawn against the days since each diner had last had it.
import ../../share/rest { full_rest, Rest }
import ../../src/curve { Point }
import ./figures { days }

// Positions are percentages, so the chart fits any width and its text keeps its size.
fn across(gap: Int) -> Int { 100 * gap / full_rest }
fn down(tenths: Int) -> Int { (50 - tenths) * 100 / 40 }

pub view RestChart(points: List<Point>, learned: Rest) {
  <figure class="rest-chart">
    <svg role="group" aria-label="Average score by days since the last serving">
      if learned is :suffers(finding) {
        <rect class="zone" x="0" y="0" width="{across(finding.days)}%" height="100%"/>
        <text class="zone-label" x="0" y="-17">"Too soon: under {days(finding.days)}"</text>
      }
      <Axes/>
      for point in points { <Mark point={point}/> }
    </svg>
    <figcaption>
      "Days since each diner last had it. A mark averages three or more ratings, and a first serving counts as {full_rest} days."
    </figcaption>
  </figure>
}

view Axes() {
  <g class="axes" aria-hidden="true">
    for score in 1..=5 {
      <line x1="0" x2="100%" y1="{down(10 * score)}%" y2="{down(10 * score)}%"/>
      <text x="-18" y="{down(10 * score)}%" dy="4">"{score}★"</text>
    }
    for week in 0..=full_rest / 7 {
      gap = 7 * week
      <text x="{across(gap)}%" y="100%" dy="24">
        if gap == full_rest { "{gap}+" } else { "{gap}" }
      </text>
    }
  </g>
}

// A mark spans the gaps that it pools, and is thicker if it has more ratings.
view Mark(point: Point) {
  <line
    class="mark"
    class.early={point.is_too_soon}
    x1="{across(point.shortest)}%"
    x2="{across(point.longest)}%"
    y1="{down(point.average.tenths)}%"
    y2="{down(point.average.tenths)}%"
    stroke-width="{min(8 + point.average.count, 22)}"
    role="img"
    tabindex="0"
    aria-label={describe(point)}
    data-tip={describe(point)}
  />
}

fn describe(point: Point) -> Text {
  longest = if point.longest == full_rest { "{full_rest}+ days" } else { days(point.longest) }
  span = if point.shortest == point.longest { longest } else { "{point.shortest} to {longest}" }
  "After {span}: {point.average.text()}, from {point.average.count} ratings"
}
