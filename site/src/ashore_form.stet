// The form where a cook takes someone off the dinners that they were ashore for.
import widgets/dialog
import ../../src/ashore { TakenOff }
import ../../src/crew { Shipmate }
import ./crew_ticks { marked_name }
import ./figures { day_text }
import ./run_fields { RunFields }

pub view AshoreDialog(shipmates: List<Shipmate>, on.close) {
  var outcome: TakenOff? = none

  <dialog.Dialog aria-label="Take someone off dinners" on.close={on.close()}>
    if @outcome is some(taken_off) {
      <div class="stack taken-off" role="status">
        <Outcome outcome={taken_off}/>
        <footer><button class="primary" autofocus on.click={on.close()}>"Done"</button></footer>
      </div>
    } else {
      <form on.submit={@outcome = await Server.ashore.take_off(form)}>
        <h2>"Who was ashore?"</h2>
        <label>
          "Person"
          <select name="person" required autofocus>
            <option value="">"Choose someone"</option>
            for shipmate in shipmates {
              <option value={shipmate.id}>{marked_name(shipmate)}</option>
            }
          </select>
        </label>
        <RunFields/>
        <p class="muted">
          "This takes them off the dinners of those days, both included. Their tick and the plan stay as they are."
        </p>
        <footer>
          <button class="primary">"Save"</button>
          <button type="button" on.click={on.close()}>"Cancel"</button>
        </footer>
      </form>
    }
  </dialog.Dialog>
}

view Outcome(outcome: TakenOff) {
  <p>
    if outcome.count > 0 {
      "{outcome.name} was taken off {outcome.count.with_noun("dinner", "dinners")}."
    } else if outcome.still_listed.is_empty() {
      "{outcome.name} wasn't listed at any dinner on those days, so nothing changed."
    } else {
      "{outcome.name} couldn't be taken off any dinner, so nothing changed."
    }
  </p>
  if not outcome.still_listed.is_empty() {
    <p class="alert warning">
      "{outcome.name} is still listed at {outcome.still_listed.size.with_noun("dinner", "dinners")}."
    </p>
    <ul class="list">
      for dinner in outcome.still_listed {
        <li>
          <div>
            <a href="/dinners/{dinner.id}">"{dinner.dish}, {day_text(dinner.date)}"</a>
            <small>
              match dinner.reason {
                :has_rated => "They've rated it, and a rating is final."
                :is_only_diner => "Nobody else is listed. Correct it or delete it."
              }
            </small>
          </div>
        </li>
      }
    </ul>
  }
}
