// The galley's menu, which only cooks can change.
import calls { Edit }
import unicode
import extra/text_order
import server/backend { Staff, Tx, User }
import ../share/spelling { check_is_legible, closest, look_alike, tidy }
import ./access
import ./state { Dish, State }

pub type DishName = state.DishName

// The names of the dishes that are on the menu.
export query names(_user: User, db: State) -> List<Text> {
  db.dishes.all()
    .values()
    .filter(dish => not dish.is_retired)
    .map(dish => Text(dish.name))
    .sorted_by(name => text_order.sort_key(name))
}

export query retired_names(_cook: Staff, db: State) -> List<Text> {
  db.dishes.all().values().filter(dish => dish.is_retired).map(dish => Text(dish.name))
}

export mutation add(_cook: Staff, edit db: State, edit tx: Tx, name: DishName) -> Text {
  check_is_legible(name)
  if find(db, name) is not none { fail name_taken() }
  find_or_add(edit db, edit tx, name)
}

export mutation rename(_cook: Staff, edit db: State, id: Text, name: Edit<DishName>) -> DishName {
  dish = access.dish(db, id)
  wanted = tidied(name.over(dish.name))
  if wanted != dish.name { check_is_legible(wanted) }

  // A dish that has a look-alike from an older menu can still change its capitals.
  is_new = unicode.name_key(wanted) != unicode.name_key(dish.name)
  others = db.dishes.all().to_list().filter(((other, _)) => other != id)
  if is_new and others.any(((_, other)) => look_alike(other.name, wanted)) { fail name_taken() }
  db.dishes.put(id, Dish { ..dish, name: wanted })
  wanted
}

export mutation set_retired(_cook: Staff, edit db: State, id: Text, is_retired: Bool) {
  dish = access.dish(db, id)
  db.dishes.put(id, Dish { ..dish, is_retired })
}

pub fn find_or_add(edit db: State, edit tx: Tx, name: DishName) -> Text {
  if find(db, name) is some(known) { return known }
  check_is_legible(name)
  id = tx.new_id()
  db.dishes.insert(id, Dish { name: tidied(name) })
  id
}

// Returns the id of the dish that this name means. Of equals, one that's on the menu comes first.
fn find(db: State, name: Str) -> Text? {
  if db.dishes.find(it => it.name, unicode.name_key(name)) is some((id, _)) { return id }
  all = db.dishes.all().to_list().sorted_by(((_, dish)) => dish.is_retired)
  all[try closest(all.map(((_, dish)) => Text(dish.name)), name)].0
}

fn tidied(name: Str) -> DishName {
  DishName.of(tidy(name)) else fail calls.invalid("Enter the dish's name.")
}

fn name_taken() -> calls.CallError {
  calls.invalid("There's already a dish with that name.", field: "name")
}
