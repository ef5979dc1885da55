// How a planned dish is shown, on Plan and on Tonight.
import icons { Icon }
import locale
import ../../src/plan { MenuItem, Planned, Warning }
import ./figures { day_text }

pub view PlannedToday(planned: Planned, is_cook: Bool) {
  <div class="card row planned-today">
    <div class="stack">
      <small class="muted">"Planned for today"</small>
      <p class="plan-dish"><PlannedDish dish={planned.dish}/></p>
      if planned.warning is some(warning) { <TooSoon warning={warning}/> }
    </div>
    if is_cook {
      <a
        class="button primary end"
        href="/dinners/new?dish={planned.dish.name}"
        aria-label="Serve {planned.dish.name} as planned"
      >
        "Serve"
      </a>
    }
  </div>
}

pub view PlannedDish(dish: MenuItem) {
  <a class="dish-name" href="/dishes/{dish.id}">{dish.name}</a>
  if dish.is_retired { " " <span class="badge">"retired"</span> }
}

pub view TooSoon(warning: Warning) {
  live names = locale.list(warning.people.map(it => copy it.name))

  <p class="plan-warning">
    <Icon name={icons.hourglass}/>
    <span>"Too soon for {@names} until {day_text(warning.until)}."</span>
  </p>
}
