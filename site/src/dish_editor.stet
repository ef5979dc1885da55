// A cook's buttons for renaming a dish, and taking it off the menu.
import editing { Draft }
import widgets/dialog
import ../../src/dishes
import ../../src/reports { Summary }
import ./layout { Field }

pub view DishButtons(dish: Summary) {
  var is_renaming = false

  <div class="row">
    if dish.is_retired {
      <button on.click={await Server.dishes.set_retired(dish.id, false)}>
        "Put back on the menu"
      </button>
    } else {
      <a class="button primary" href="/dinners/new?dish={dish.name}">"Serve"</a>
      <button class="ghost" on.click={await Server.dishes.set_retired(dish.id, true)}>
        "Retire"
      </button>
    }
    <button class="ghost" on.click={@is_renaming = true}>"Rename"</button>
  </div>
  if @is_renaming {
    <RenameDialog dish={dish} on.close={@is_renaming = false}/>
  }
}

view RenameDialog(dish: Summary, on.close) {
  var draft = Draft.of(dish.name)

  <dialog.Dialog aria-label="Rename this dish" on.close={on.close()}>
    <form
      edits={edit @draft}
      key={dish.id}
      on.submit={
        await Server.dishes.rename(dish.id, form)
        on.close()
      }
    >
      <Field label="Name" value={edit @draft} required autofocus/>
      <footer>
        <button class="primary">"Save"</button>
        <button type="button" on.click={on.close()}>"Cancel"</button>
      </footer>
    </form>
  </dialog.Dialog>
}
