// Tonight's dishes, in three groups: those to cook, those that need more rest, and the others.
import icons { Icon }
import locale
import time
import ../../src/tonight { Candidate, Outlook }
import ./figures { ago, AverageScore, day_text, days, RestBadge, RestMeter }

// More than this many suggestions are listed, and not given cards.
const card_count = 3

pub view Advice(outlook: Outlook, is_cook: Bool) {
  live suggested = outlook.candidates.filter(it => it.verdict is :suggested)
  live too_soon = outlook.candidates.filter(it => it.verdict is :too_soon)
  live others = outlook.candidates.filter(it => it.verdict is :just_had | :not_loved | :unrated)

  <div class="stack suggested">
    <h2><Icon name={icons.cooking_pot}/>"They'd be glad to see"</h2>
    <Suggestions suggested={@suggested} is_cook={is_cook}/>
  </div>
  if not @too_soon.is_empty() {
    <div class="stack too-soon">
      <h2><Icon name={icons.hourglass}/>"Too soon for"</h2>
      <ul class="list">
        for candidate in @too_soon key candidate.dish.id {
          <RestingRow candidate={candidate} today={outlook.today}/>
        }
      </ul>
    </div>
  }
  if not @others.is_empty() {
    <div class="stack others">
      <h2>"Also on the menu"</h2>
      <ul class="list">
        for candidate in @others key candidate.dish.id { <DishRow candidate={candidate}/> }
      </ul>
    </div>
  }
}

view Suggestions(suggested: List<Candidate>, is_cook: Bool) {
  live cards = min(card_count, suggested.size)

  if suggested.is_empty() {
    <p class="empty">
      "Nothing to suggest yet. A dish shows here once it has three ratings, its average rounds to 3.5 or more, and it has rested for everyone aboard."
    </p>
  } else {
    <ul class="dish-cards">
      for candidate in suggested[..@cards] key candidate.dish.id {
        <DishCard candidate={candidate} is_cook={is_cook}/>
      }
    </ul>
  }
  if suggested.size > @cards {
    <ul class="list">
      for candidate in suggested[@cards..] key candidate.dish.id {
        <DishRow candidate={candidate}/>
      }
    </ul>
  }
}

view DishCard(candidate: Candidate, is_cook: Bool) {
  live dish = candidate.dish

  <li class="card">
    <h3><a class="dish-name" href="/dishes/{@dish.id}">{@dish.name}</a></h3>
    <div class="row"><AverageScore average={@dish.liking}/><RestBadge learned={@dish.rest}/></div>
    <small class="muted">{reason(candidate)}</small>
    if is_cook {
      <a
        class="button primary"
        href="/dinners/new?dish={@dish.name}"
        aria-label="Serve {@dish.name}"
      >
        "Serve"
      </a>
    }
  </li>
}

view DishRow(candidate: Candidate) {
  <li>
    <div>
      <a class="dish-name" href="/dishes/{candidate.dish.id}">{candidate.dish.name}</a>
      <small>{reason(candidate)}</small>
    </div>
    <AverageScore average={candidate.dish.liking}/>
  </li>
}

view RestingRow(candidate: Candidate, today: time.Date) {
  live names = candidate.appetites.filter(it => it.days_to_wait > 0).map(it => copy it.name)
  live who = if @names.size == candidate.appetites.size {
    "everyone aboard"
  } else {
    locale.list(@names)
  }

  <li>
    <div>
      <a class="dish-name" href="/dishes/{candidate.dish.id}">{candidate.dish.name}</a>
      if candidate.dish.rest is :suffers(finding) {
        <small>
          "Falls from {finding.rested.text()} to {finding.too_soon.text()} when it's back in under {days(finding.days)}."
        </small>
      }
      <small>"Too soon for {@who}."</small>
    </div>
    if candidate.appetites.first() is some(latest)
        and today.plus_days(latest.days_to_wait) is some(ready) {
      <RestMeter appetite={latest}>"Ready {day_text(ready)}"</RestMeter>
    }
  </li>
}

fn reason(candidate: Candidate) -> Text {
  last_had = match candidate.appetites.first()?.days_since {
    some(since) => "Someone aboard last had it {ago(since)}."
    none => "Nobody aboard has had it."
  }

  match candidate.verdict {
    :just_had => "{last_had} Give it {days(candidate.dish.rest.days())}, to be safe."
    :not_loved => "Not a favorite. {last_had}"
    else => last_had
  }
}
