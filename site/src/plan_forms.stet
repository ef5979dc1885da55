// A cook's forms for changing the plan.
import editing { Draft }
import locale
import time
import widgets/dialog
import ../../share/shifts { Shift }
import ../../src/crew { Shipmate }
import ../../src/filling { Filled }
import ../../src/plan { MenuItem, PlanDay }
import ../../src/runs { Run }
import ./crew_ticks { TicksByShift }
import ./figures { day_text, days }
import ./run_fields { fortnight_from, RunFields }

pub view DishDialog(day: PlanDay, menu: List<MenuItem>, on.close) {
  var draft = Draft.of(day.planned?.dish.id)

  <dialog.Dialog aria-label="Plan a dish" on.close={on.close()}>
    <form
      edits={edit @draft}
      key={day.date}
      on.submit={
        await Server.plan.set_dish(day.date, form)
        on.close()
      }
    >
      <h2>"Dinner on {day_text(day.date)}"</h2>
      <label>
        "Dish"
        <select value={edit @draft} autofocus>
          <option value="">"Nothing planned"</option>
          for dish in menu.filter(it => not it.is_retired or @draft.value() == it.id) {
            <option value={dish.id}>
              if dish.is_retired { "{dish.name} (retired)" } else { "{dish.name}" }
            </option>
          }
        </select>
      </label>
      <footer>
        <button class="primary">"Save"</button>
        <button type="button" on.click={on.close()}>"Cancel"</button>
      </footer>
    </form>
  </dialog.Dialog>
}

// `people` start ticked.
pub view ListDialog(
  run: Run,
  within: Run,
  people: List<Text>,
  shipmates: List<Shipmate>,
  on.close,
) {
  var draft = Draft<List<Text>>.blank().preset((edit new) => new.set(people))
  live ticked = @draft.map(id => Text(id.text()))

  // As in a crew change, relief crew stay as they are.
  fn tick_shift(shift: Shift) {
    chosen = shipmates.filter(
      it => not it.has_left and (it.shift == shift or (it.shift is :relief and @ticked.has(it.id)))
    )
    @draft.set(chosen.map(it => copy it.id))
  }

  <dialog.Dialog aria-label="Choose who is expected" on.close={on.close()}>
    <form
      edits={edit @draft}
      key={run.first}
      on.submit={
        await Server.plan.set_expected(form)
        on.close()
      }
    >
      <h2>"Who is expected?"</h2>
      <RunFields run={run} within={within}/>
      <TicksByShift shipmates={shipmates} ticked={@ticked}>
        view heading(shift) {
          <div class="row shift-heading">
            <h3>{shift.label}</h3>
            if shift is not :relief {
              <button type="button" class="link end" on.click={tick_shift(shift)}>
                "Expect {shift.label}"
              </button>
            }
          </div>
        }
        view checkbox(id) {
          <input type="checkbox" value={id} checked={edit @draft}/>
        }
      </TicksByShift>
      <p class="muted">"This replaces those days' lists, and keeps their dishes."</p>
      <footer>
        <button class="primary">"Save"</button>
        <button type="button" on.click={on.close()}>"Cancel"</button>
      </footer>
    </form>
  </dialog.Dialog>
}

pub view FillDialog(within: Run, on.close) {
  var outcome: Filled? = none

  <dialog.Dialog aria-label="Fill the empty days" on.close={on.close()}>
    if @outcome is some(filled) {
      <div class="stack filled" role="status">
        <p>"Planned {days(filled.count)}."</p>
        <StayedEmpty reason="No dish qualifies for" dates={filled.none_qualified}/>
        <StayedEmpty reason="Nobody is expected on" dates={filled.without_people}/>
        <footer><button class="primary" autofocus on.click={on.close()}>"Done"</button></footer>
      </div>
    } else {
      // allow(unchecked-edit): The dates are only a suggestion, and filling replaces nothing.
      <form on.submit={@outcome = await Server.plan.fill(form)}>
        <h2>"Fill the empty days"</h2>
        <RunFields run={fortnight_from(within.first)} within={within}/>
        <p class="muted">
          "Each gets a well-liked dish that has rested for everyone expected. Dishes that are already planned stay."
        </p>
        <footer>
          <button class="primary">"Fill these days"</button>
          <button type="button" on.click={on.close()}>"Cancel"</button>
        </footer>
      </form>
    }
  </dialog.Dialog>
}

view StayedEmpty(reason: Str, dates: List<time.Date>) {
  live named = locale.list(dates.map(date => locale.date(date, :month_and_day)))
  live they = if dates.size == 1 { "it" } else { "they" }

  if not dates.is_empty() {
    <p class="alert warning">"{reason} {@named}, so {@they} stayed empty."</p>
  }
}
