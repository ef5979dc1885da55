// The galley's menu, which only cooks can change. share/spelling.stet says which dish a name means.
import calls { Edit }
import unicode
import extra/text_order
import server/backend { Staff, Tx, User }
import ../share/spelling { check_is_legible, closest, look_alike, tidy }
import ./access
import ./state { Dish, State }

pub type DishName = state.DishName

// The names of the dishes that are on the menu.
export query names(_user: User, db: State) -> List<Text> {
  names_of(db.dishes.all().values(), false).sorted_by(name => text_order.sort_key(name))
}

export query retired_names(_cook: Staff, db: State) -> List<Text> {
  names_of(db.dishes.all().values(), true)
}

export mutation add(_cook: Staff, edit db: State, edit tx: Tx, name: DishName) -> Text {
  id = tx.new_id()
  check_new_name(db, id, name)
  db.dishes.insert(id, Dish { name: tidied(name) })
  id
}

export mutation rename(_cook: Staff, edit db: State, id: Text, name: Edit<DishName>) -> DishName {
  dish = access.dish(db, id)
  wanted = tidied(name.over(dish.name))
  if wanted != dish.name { check_new_name(db, id, wanted) }
  db.dishes.put(id, Dish { ..dish, name: wanted })
  wanted
}

export mutation set_retired(_cook: Staff, edit db: State, id: Text, is_retired: Bool) {
  dish = access.dish(db, id)
  db.dishes.put(id, Dish { ..dish, is_retired })
}

// For a dinner. A known dish isn't a new name, so it's found even by one that would be refused.
pub fn find_or_add(edit db: State, edit tx: Tx, name: DishName) -> Text {
  if find(db, name) is some(known) { return known }
  check_is_legible(name)
  id = tx.new_id()
  db.dishes.insert(id, Dish { name: tidied(name) })
  id
}

// Returns the id of the dish that this name means. It's nearly always spelled as it was saved, and
// then the rest of the menu isn't read.
fn find(db: State, name: Str) -> Text? {
  if spelled_so(db, name) is some(id) { return id }
  all = db.dishes.all().values()
  spelled_so(db, try closest(name, names_of(all, false), names_of(all, true)))
}

// The dish `id` may have any legible name that doesn't look like another's. If it has a look-alike
// from an older menu, it can still change its own capitals.
fn check_new_name(db: State, id: Str, name: Str) {
  check_is_legible(name)
  is_taken = match spelled_so(db, name) {
    some(holder) => holder != id
    none =>
      db.dishes.all().to_list().any(((other, it)) => other != id and look_alike(it.name, name))
  }

  if is_taken {
    fail calls.invalid("There's already a dish with that name.", field: "name")
  }
}

// Returns the id of the dish that has just this name, apart from its capitals.
fn spelled_so(db: State, name: Str) -> Text? {
  db.dishes.find(it => it.name, unicode.name_key(name)).map(((id, _)) => copy id)
}

fn names_of(dishes: [Dish], is_retired: Bool) -> List<Text> {
  dishes.filter(dish => dish.is_retired == is_retired).map(dish => Text(dish.name))
}

fn tidied(name: Str) -> DishName {
  DishName.of(tidy(name)) else fail calls.invalid("Enter the dish's name.")
}
