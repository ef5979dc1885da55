// The plan for today and the days ahead.
import icons { Icon }
import locale
import ../../src/account
import ../../src/crew
import ../../src/plan { PlanDay }
import ../../src/runs { Run }
import ./layout { Shell }
import ./plan_forms { DishDialog, FillDialog, ListDialog }
import ./planned_dish { PlannedDish, TooSoon }
import ./run_fields { fortnight_from }

type Form = dish(PlanDay) | list(run: Run, people: List<Text>) | fill

view PlanScreen() at "/plan" in Shell {
  live days = await Server.plan.days()
  live menu = await Server.plan.menu()
  live shipmates = await Server.crew.list()
  live is_cook = await Server.account.is_cook()
  live whole = Run { first: @days[0].date, last: @days[@days.size - 1].date }
  live after_today = Run { ..@whole, first: @days[1].date }
  var open: Form? = none

  <title>"Plan"</title>
  <header>
    <hgroup><h1>"Plan"</h1><p>"Dinners for today and the next 27 days."</p></hgroup>
    <a class="button" href="/plan/stores"><Icon name={icons.shopping_cart}/>"Stores"</a>
    if @is_cook {
      <button on.click={@open = :list(fortnight_from(@after_today.first), [])}>
        <Icon name={icons.users}/>"Who is expected"
      </button>
      <button class="primary" on.click={@open = :fill}>
        <Icon name={icons.wand_sparkles}/>"Fill"
      </button>
    }
  </header>
  <ol class="list plan">
    for at, day in @days key day.date {
      <DayRow
        day={day}
        is_today={at == 0}
        is_cook={@is_cook}
        on.dish={@open = :dish(day)}
        on.list={
          @open = :list(Run { first: day.date, last: day.date }, day.expected.map(it => copy it.id))
        }
      />
    }
  </ol>
  match @open {
    // The form outlasts its day, so that it can say why it's refused after midnight.
    some(:dish(opened)) => <DishDialog
      day={@days.first_where(it => it.date == opened.date) else opened}
      menu={@menu}
      on.close={@open = none}
    />
    some(:list(run, people)) => <ListDialog
      run={run}
      within={@after_today}
      people={people}
      shipmates={@shipmates}
      on.close={@open = none}
    />
    some(:fill) => <FillDialog within={@whole} on.close={@open = none}/>
    none => {}
  }
}

view DayRow(day: PlanDay, is_today: Bool, is_cook: Bool, on.dish, on.list) {
  live date = locale.date(day.date, :month_and_day)
  live who = if is_today { "aboard" } else { "expected" }

  <li>
    <span class="plan-date">
      <strong>
        if is_today { "Today " } else { "{locale.date(day.date, :short_weekday)} " }
      </strong>
      <span class="muted">{@date}</span>
    </span>
    <div>
      <p class="plan-dish"><DayDish day={day}/></p>
      <small class="expected">
        if day.expected.is_empty() {
          "Nobody {@who}"
        } else {
          "{day.expected.size} {@who}: {locale.list(day.expected.map(it => copy it.name))}"
        }
      </small>
      if day.planned?.warning is some(warning) { <TooSoon warning={warning}/> }
    </div>
    if is_cook and day.served.is_empty() {
      <button class="ghost icon" aria-label="Dish for {@date}" on.click={on.dish()}>
        <Icon name={icons.pencil}/>
      </button>
    }
    if is_cook and not is_today {
      <button class="ghost icon" aria-label="Who is expected on {@date}" on.click={on.list()}>
        <Icon name={icons.users}/>
      </button>
    }
  </li>
}

view DayDish(day: PlanDay) {
  if day.planned is some(planned) {
    <PlannedDish dish={planned.dish}/>
  } else if day.served.is_empty() {
    <span class="muted">"Nothing planned"</span>
  } else {
    for served in day.served {
      <a class="dish-name" href="/dinners/{served.id}">{served.dish}</a> " "
    }
    <span class="badge success">"logged"</span>
  }
}
