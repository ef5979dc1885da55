// The screens where a cook logs a dinner, and corrects one.
import editing { Draft }
import icons { Icon }
import router
import text_search
import widgets/combobox { Combobox }
import ../../share/shifts { Shift }
import ../../share/spelling { closest, objection }
import ../../src/crew { Shipmate }
import ../../src/dinners { Details }
import ../../src/dishes { DishName }
import ./layout { Field, Shell }

view NewDinnerScreen(dish: Text = "") at "/dinners/new" in Shell {
  live today = await Server.dinners.today()
  live shipmates = await Server.crew.list()
  live menu = await Server.dishes.names()
  live retired = await Server.dishes.retired_names()
  var draft = Draft<Details>.blank().preset((edit new) => {
    new.date.set(@today)
    editing.enter(edit new.dish, dish)
    for shipmate in @shipmates.filter(it => it.is_aboard) { new.diners.add().set(shipmate.id) }
  })

  <title>"Log a dinner"</title>
  <h1>"Log a dinner"</h1>
  <form
    class="card form-page"
    edits={edit @draft}
    key={dish}
    on.submit={
      id = await Server.dinners.log(form)
      router.replace("/dinners/{id}")
    }
  >
    <DishField dish={edit @draft.dish} menu={@menu} retired={@retired}/>
    <DayAndDiners dinner={edit @draft} shipmates={@shipmates} listed={[]}/>
    <footer>
      <button class="primary">"Log dinner"</button>
      <button type="button" on.click={router.return_to("/dinners")}>"Cancel"</button>
    </footer>
  </form>
}

view CorrectionScreen(id: Text) at "/dinners/{id}/correct" in Shell {
  live saved = await Server.dinners.details(id)
  live shipmates = await Server.crew.list()
  live menu = await Server.dishes.names()
  live retired = await Server.dishes.retired_names()
  var draft = Draft.of(@saved)

  <title>"Correct a dinner"</title>
  <h1>"Correct a dinner"</h1>
  <form
    class="card form-page"
    edits={edit @draft}
    key={id}
    on.submit={
      await Server.dinners.correct(id, form)
      router.return_to("/dinners/{id}")
    }
  >
    <DishField dish={edit @draft.dish} menu={@menu} retired={@retired}/>
    <DayAndDiners
      dinner={edit @draft}
      shipmates={@shipmates}
      listed={@saved.diners}
      may_add_leavers
    />
    <footer>
      <button class="primary">"Save"</button>
      <button type="button" on.click={router.return_to("/dinners/{id}")}>"Cancel"</button>
    </footer>
  </form>
}

// `listed` has the diners who are already saved.
view DayAndDiners(
  edit dinner: Draft<Details>,
  shipmates: List<Shipmate>,
  listed: List<Text>,
  may_add_leavers: Bool = false,
) {
  var are_leavers_shown = false
  live leavers = shipmates.filter(it => it.has_left and not listed.has(it.id))

  // A tick is saved whether or not it's drawn, so a ticked leaver always has a box: with the other
  // leavers while those are shown, and otherwise in their shift.
  live ticked = @dinner.diners.map(diner => Text(diner.text()))
  live offered = shipmates.filter(
    it => not it.has_left or listed.has(it.id) or (@ticked.has(it.id) and not @are_leavers_shown)
  )

  <Field label="Day" type="date" value={edit @dinner.date} required/>
  <fieldset name="diners" class="diners">
    <legend>"Who ate it?"</legend>
    for shift in Shift.all {
      members = @offered.filter(shipmate => shipmate.shift == shift)
      if members.is_empty() { continue }
      <div role="group" aria-label={shift.label}>
        <p class="shift-heading muted">{shift.label}</p>
        <DinerTicks dinner={edit @dinner} people={members}/>
      </div>
    }
    if may_add_leavers and not @leavers.is_empty() {
      <div class="leavers">
        <button
          type="button"
          class="ghost"
          aria-expanded={@are_leavers_shown}
          on.click={@are_leavers_shown = not @are_leavers_shown}
        >
          "Those who have left"
          <Icon name={if @are_leavers_shown { icons.chevron_up } else { icons.chevron_down }}/>
        </button>
        if @are_leavers_shown { <DinerTicks dinner={edit @dinner} people={@leavers}/> }
      </div>
    }
  </fieldset>
}

view DinerTicks(edit dinner: Draft<Details>, people: List<Shipmate>) {
  <div class="ticks">
    for shipmate in people {
      <label class="tick">
        <input type="checkbox" value={shipmate.id} checked={edit @dinner.diners}/>
        if shipmate.has_left { "{shipmate.name} (left)" } else { "{shipmate.name}" }
      </label>
    }
  </div>
}

view DishField(edit dish: Draft<DishName>, menu: List<Text>, retired: List<Text>) {
  live typed = @dish.text()
  live found = closest(menu + retired, @typed)
  live is_on_menu = @found is some(at) and at < menu.size

  <div class="stack dish-field">
    <label for="dish">"Dish"</label>
    <Combobox
      id="dish"
      text={@typed}
      options={menu.filter(name => text_search.contains(name, @typed))}
      no_options=""
      form-part={edit @dish}
      on.input={editing.enter(edit @dish, value)}
      on.pick={editing.enter(edit @dish, value)}
    >
      view row(name) { {name} }
    </Combobox>
    <small class="muted">
      if @typed.is_blank() or @is_on_menu {
        "Pick one from the menu, or type a new one."
      } else if @found is not none {
        "That dish is retired. You can log it, but it stays out of the advice."
      } else if objection(@typed) is some(reason) {
        {reason}
      } else {
        "That isn't on the menu, so it will be added."
      }
    </small>
  </div>
}
