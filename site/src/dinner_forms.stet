// The screens where a cook logs a dinner, and corrects one.
import editing { Draft }
import icons { Icon }
import router
import text_search
import widgets/combobox { Combobox }
import ../../share/spelling { closest, objection }
import ../../src/crew { Shipmate }
import ../../src/dinners { Details }
import ../../src/dishes { DishName }
import ../../src/state { Diners }
import ./crew_ticks { Ticks, TicksByShift }
import ./layout { Field, Shell }

view NewDinnerScreen(dish: Text = "") at "/dinners/new" in Shell {
  live today = await Server.dinners.today()
  live shipmates = await Server.crew.list()
  live menu = await Server.dishes.names()
  live retired = await Server.dishes.retired_names()
  var draft = Draft<Details>.blank().preset((edit new) => {
    new.date.set(@today)
    editing.enter(edit new.dish, dish)
    for shipmate in @shipmates.filter(it => it.is_aboard) { new.diners.add().set(shipmate.id) }
  })

  <title>"Log a dinner"</title>
  <h1>"Log a dinner"</h1>
  <form
    class="card form-page"
    edits={edit @draft}
    key={dish}
    on.submit={
      id = await Server.dinners.log(form)
      router.replace("/dinners/{id}")
    }
  >
    <DinnerFields
      dinner={edit @draft}
      shipmates={@shipmates}
      menu={@menu}
      retired={@retired}
      on.cancel={router.return_to("/dinners")}
    />
  </form>
}

view CorrectionScreen(id: Text) at "/dinners/{id}/correct" in Shell {
  live saved = await Server.dinners.details(id)
  live shipmates = await Server.crew.list()
  live menu = await Server.dishes.names()
  live retired = await Server.dishes.retired_names()
  var draft = Draft.of(@saved)

  <title>"Correct a dinner"</title>
  <h1>"Correct a dinner"</h1>
  <form
    class="card form-page"
    edits={edit @draft}
    key={id}
    on.submit={
      await Server.dinners.correct(id, form)
      router.return_to("/dinners/{id}")
    }
  >
    <DinnerFields
      dinner={edit @draft}
      saved={@saved}
      shipmates={@shipmates}
      menu={@menu}
      retired={@retired}
      on.cancel={router.return_to("/dinners/{id}")}
    />
  </form>
}

// All that's inside either form. `saved` is the dinner that's being corrected, if any.
view DinnerFields(
  edit dinner: Draft<Details>,
  saved: Details? = none,
  shipmates: List<Shipmate>,
  menu: List<Text>,
  retired: List<Text>,
  on.cancel,
) {
  <DishField dish={edit @dinner.dish} menu={menu} retired={retired}/>
  <Field label="Day" type="date" value={edit @dinner.date} required/>
  <DinersField diners={edit @dinner.diners} saved={saved?.diners} shipmates={shipmates}/>
  <footer>
    <button class="primary">
      if saved is none { "Log dinner" } else { "Save" }
    </button>
    <button type="button" on.click={on.cancel()}>"Cancel"</button>
  </footer>
}

// A correction can also list someone who has left. While those are shown, their boxes are under the
// button and not in their shifts.
view DinersField(edit diners: Draft<Diners>, saved: List<Text>?, shipmates: List<Shipmate>) {
  var are_leavers_shown = false
  live ticked = @diners.map(diner => Text(diner.text()))
  live leavers = shipmates.filter(it => it.has_left and saved is some(ids) and not ids.has(it.id))
  live in_shifts = shipmates.filter(it => not (@are_leavers_shown and @leavers.has(it)))

  <fieldset name="diners" class="diners">
    <legend>"Who ate it?"</legend>
    <TicksByShift shipmates={@in_shifts} ticked={@ticked} saved={saved else []}>
      view heading(shift) { <p class="shift-heading muted">{shift.label}</p> }
      view checkbox(id) {
        <input type="checkbox" value={id} checked={edit @diners}/>
      }
    </TicksByShift>
    if not @leavers.is_empty() {
      <div class="leavers">
        <button
          type="button"
          class="ghost"
          aria-expanded={@are_leavers_shown}
          on.click={@are_leavers_shown = not @are_leavers_shown}
        >
          "Those who have left"
          <Icon name={if @are_leavers_shown { icons.chevron_up } else { icons.chevron_down }}/>
        </button>
        if @are_leavers_shown {
          <Ticks people={@leavers}>
            view checkbox(id) {
              <input type="checkbox" value={id} checked={edit @diners}/>
            }
          </Ticks>
        }
      </div>
    }
  </fieldset>
}

view DishField(edit dish: Draft<DishName>, menu: List<Text>, retired: List<Text>) {
  live typed = @dish.text()
  live found = closest(@typed, menu, retired)
  live is_on_menu = @found is some(name) and menu.has(name)

  <div class="stack dish-field">
    <label for="dish">"Dish"</label>
    <Combobox
      id="dish"
      text={@typed}
      options={menu.filter(name => text_search.contains(name, @typed))}
      no_options=""
      form-part={edit @dish}
      on.input={editing.enter(edit @dish, value)}
      on.pick={editing.enter(edit @dish, value)}
    >
      view row(name) { {name} }
    </Combobox>
    <small class="muted">
      if @typed.is_blank() or @is_on_menu {
        "Pick one from the menu, or type a new one."
      } else if @found is not none {
        "That dish is retired. You can log it, but it stays out of the advice."
      } else if objection(@typed) is some(reason) {
        {reason}
      } else {
        "That isn't on the menu, so it will be added."
      }
    </small>
  </div>
}
