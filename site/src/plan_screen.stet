// The plan for today and the days ahead.
import icons { Icon }
import locale
import ../../src/account
import ../../src/crew
import ../../src/plan { PlanDay, Run }
import ./layout { Shell }
import ./plan_forms { fortnight_from, ListDialog }

type Form = list(run: Run, people: List<Text>)

view PlanScreen() at "/plan" in Shell {
  live days = await Server.plan.days()
  live shipmates = await Server.crew.list()
  live is_cook = await Server.account.is_cook()
  live ahead = Run { first: @days[1].date, last: @days[27].date }
  var open: Form? = none

  <title>"Plan"</title>
  <header>
    <hgroup><h1>"Plan"</h1><p>"Dinners for today and the next four weeks."</p></hgroup>
    if @is_cook {
      <button on.click={@open = :list(fortnight_from(@ahead.first), [])}>
        <Icon name={icons.users}/>"Who is expected"
      </button>
    }
  </header>
  <ol class="list plan">
    for at, day in @days key day.date {
      <DayRow
        day={day}
        is_today={at == 0}
        is_cook={@is_cook}
        on.list={
          @open = :list(Run { first: day.date, last: day.date }, day.expected.map(it => copy it.id))
        }
      />
    }
  </ol>
  match @open {
    some(:list(run, people)) => <ListDialog
      run={run}
      within={@ahead}
      people={people}
      shipmates={@shipmates}
      on.close={@open = none}
    />
    none => {}
  }
}

view DayRow(day: PlanDay, is_today: Bool, is_cook: Bool, on.list) {
  live date = locale.date(day.date, :month_and_day)
  live who = if is_today { "aboard" } else { "expected" }

  <li>
    <span class="plan-date">
      <strong>
        if is_today { "Today " } else { "{locale.date(day.date, :short_weekday)} " }
      </strong>
      <span class="muted">{@date}</span>
    </span>
    <div>
      <small class="expected">
        if day.expected.is_empty() {
          "Nobody {@who}"
        } else {
          "{day.expected.size} {@who}: {locale.list(day.expected.map(it => copy it.name))}"
        }
      </small>
    </div>
    if is_cook and not is_today {
      <button class="ghost icon" aria-label="Who is expected on {@date}" on.click={on.list()}>
        <Icon name={icons.users}/>
      </button>
    }
  </li>
}
