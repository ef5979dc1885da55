import calls { Edit }
import json
import test_tabs { css }
import unicode
import server/scenarios { start, TestClient }
import ./account
import ./crew
import ./dinners
import ./dishes
import ./ferry { dinner_of, feed, hire, hire_cook, hire_shifts, rows, Sailor, serve, signed_in }
import ./logbook
import ./main { play }
import ./people
import ./tonight

with scenarios

test "a dish that's logged with two spaces in its name isn't suggested again the next day" {
  play(() => {
    (cook, (a, _)) = (hire_cook(), hire_shifts())
    feed(cook, "Fish soup", 30, a, [5, 5, 5])
    _ = serve(cook, "Fish  soup", 1, a)
    cook.send(Server.crew.change_shift(:a))
    expect cook.send(Server.tonight.outlook()).candidates.map(it => it.verdict) == [:just_had]
  })
}

test "a phone's apostrophe makes neither a second dish nor a second shipmate" with test_tabs {
  play(() => {
    (cook, (a, _)) = (hire_cook(), hire_shifts())
    feed(cook, "Shepherd's pie", 30, a, [5, 5, 5])
    cook.send(Server.crew.change_shift(:a))
    tab = cook.open_tab("/dinners/new")
    tab.type("Day", "2027-02-28")
    tab.type("Dish", "Shepherd’s pie")
    expect tab.texts(css(".dish-field > .muted")) == ["Pick one from the menu, or type a new one."]
    tab.press_in(css("form .primary"), "enter")
    expect rows(tab, 3)
      == ["Liv | 29 days | Not rated", "Ola | 29 days | Not rated", "Per | 29 days | Not rated"]
    expect cook.send(Server.dishes.names()) == ["Shepherd's pie"]
    expect cook.send(Server.tonight.outlook()).candidates.map(it => it.verdict) == [:just_had]

    expect cook.send(Server.dishes.add("Shepherd‘s pie")) fails e
      and e.message.contains("with that name")
    cook.send(Server.people.invite("O'Neil", "oneil@example.com", :crew, :a))
    expect cook.send(Server.people.invite("O’Neil", "other@example.com", :crew, :a)) fails e
      and e.message.contains("already has that name")
  })
}

const nothing_shows = "That name has nothing visible."
const turns_text = "A name can't have a character that changes the text's direction."

test "nobody takes Liv's name by a trick, or a name that shows nothing" with test_tabs {
  (name, reason) = each(
    ("Liv\u{2800}", "Someone in the crew already has that name. Add a surname or an initial."),
    ("\u{202e}viL", turns_text),
    ("\u{ad}", nothing_shows),
    ("\u{2800}", nothing_shows),
  )

  play(() => {
    (cook, _, ola) = (hire_cook(), hire("Liv"), hire("Ola"))
    phone = ola.client.open_tab("/account")
    phone.type("Your name", name)
    phone.click("Save name")
    expect phone.is_visible(reason)
    expect cook.send(Server.people.invite(name, "other@example.com", :crew, :a)) fails e
      and e.message == reason
    cook.send(Server.people.invite("Bjørn-Åge", "other@example.com", :crew, :a))
    expect current_names(cook) == ["Admin", "Bjørn-Åge", "Kari", "Liv", "Ola"]
  })
}

test "nor does a dish take the cod's" {
  (name, reason) = each(
    ("Cod\u{2800}", "There's already a dish with that name."),
    ("\u{202e}doC", turns_text),
    ("\u{ad}", nothing_shows),
  )

  play(() => {
    (cook, ola) = (hire_cook(), hire("Ola"))
    (_, other) = (cook.send(Server.dishes.add("Cod")), cook.send(Server.dishes.add("Fårikål")))
    expect cook.send(Server.dishes.add(name)) fails e and e.message == reason
    expect cook.send(Server.dishes.rename(other, Edit.of("Fårikål", name))) fails e
      and e.message == reason
    dinner = serve(cook, "Cod\u{2800}", 0, [ola])
    expect cook.send(Server.dinners.details(dinner)).dish == "Cod"
    expect cook.send(Server.dishes.names()) == ["Cod", "Fårikål"]
  })
}

test "the dinner form doesn't promise to add a dish that it will refuse" with test_tabs {
  play(() => {
    cook = hire_cook()
    tab = cook.open_tab("/dinners/new")
    tab.click("Kari")
    tab.type("Dish", "\u{202e}doC")
    expect tab.texts(css(".dish-field > .muted")) == [turns_text]
    tab.press_in(css("form .primary"), "enter")
    expect tab.address() == "/dinners/new" and cook.send(Server.dishes.names()).is_empty()
  })
}

test "a dish can't be renamed to what passes both for its own name and for another's" {
  play(() => {
    cook = hire_cook()
    ids = ["Fishsoup", "Fish soup"].map(name => cook.send(Server.dishes.add(name)))
    expect cook.send(Server.dishes.rename(ids[0], Edit.of("Fishsoup", "Fish\u{2800}soup"))) fails e
      and e.message.contains("with that name")
  })
}

test "a name is checked before it's looked up, and its owner may spell it another way" {
  play(() => {
    (cook, liv) = (hire_cook(), hire("Liv"))
    (_, pie) = (cook.send(Server.dishes.add("Cod")), cook.send(Server.dishes.add("Ola's pie")))
    expect cook.send(Server.dishes.add("\u{202e}Cod")) fails e and e.message == turns_text
    expect cook.send(Server.dinners.details(serve(cook, "\u{202e}Cod", 0, [liv]))).dish == "Cod"
    expect cook.send(Server.dishes.rename(pie, Edit.of("Ola's pie", " OLA’S  pie"))) == "OLA’S pie"
    expect cook.send(Server.logbook.entry(serve(cook, "ola's pie", 0, [liv]))).dish_id == pie
    expect cook.send(Server.dishes.names()) == ["Cod", "OLA’S pie"]
    expect liv.client.send(Server.account.rename(Edit.of("Liv", "LIV"))) == "LIV"
  })
}

// What a keyboard or a paste can put between two words, without it showing on a page.
table Spacing    | between: Str {
  plain          | " "
  doubled        | "  "
  no_break       | "\u{a0}"
  tab            | "\t"
  zero_width     | " \u{200b}"
  soft_hyphen    | "\u{ad} "
  direction_mark | " \u{200e} "
  braille_blank  | "\u{2800}"
  hangul_filler  | "\u{3164}"
  order_mark     | "\u{feff}"
  control        | "\u{7f} "
}

// Which of these is typed depends on the keyboard.
table Apostrophe | mark: Str {
  straight       | "'"
  closing        | "’"
  opening        | "‘"
}

data Spelling {
  before: Spacing?,
  middle: Spacing,
  after: Spacing?,
  apostrophe: Apostrophe,
  is_shouted: Bool,
}

fn Spelling.spell(self, first: Str, second: Str) -> Text {
  name =
    "{@before?.between else ""}{first}{@middle.between}{second}{@after?.between else ""}".replace(
      "'",
      @apostrophe.mark,
    )
  if @is_shouted { unicode.upper(name) } else { name }
}

test "however a name is spelled each time, it means one dish and one person" (
  first: Spelling,
  later: Spelling,
) {
  set_time_limit(2m)
  play(() => {
    (cook, per) = (hire_cook(), hire("Per"))
    _ = cook.send(Server.dishes.add(first.spell("Bjørn's", "laks")))
    (salmon, other) = (later.spell("Bjørn's", "laks"), cook.send(Server.dishes.add("Torsk")))
    expect cook.send(Server.dishes.add(salmon)) fails e and e.message.contains("with that name")
    expect cook.send(Server.dishes.rename(other, Edit.of("Torsk", salmon))) fails e
      and e.message.contains("with that name")
    _ = serve(cook, salmon, 0, [per])
    expect cook.send(Server.dishes.names()).size == 2

    cook.send(Server.people.invite(first.spell("Åse", "O'Vik"), "aase@example.com", :crew, :a))
    namesake = later.spell("Åse", "O'Vik")
    expect cook.send(Server.people.invite(namesake, "other@example.com", :crew, :a)) fails e
      and e.message.contains("already has that name")
    expect per.client.send(Server.account.rename(Edit.of("Per", namesake))) fails e
      and e.message.contains("already has that name")
  })
}

// Characters that leave no ink. The first nine change the direction of what follows.
const unseen: List<Text> = [
  "\u{202a}", "\u{202b}", "\u{202c}", "\u{202d}", "\u{202e}", "\u{2066}", "\u{2067}", "\u{2068}",
  "\u{2069}", "\u{2800}", "\u{ad}", "\u{200b}", "\u{3164}", "\u{fe0f}", "\u{e0041}", "\u{fff9}",
  "\u{1}", "\u{7f}",
]

type Unseen = Int where 0 <= it < 18
type Trick = List<(Unseen, u8)> where 1 <= it.size <= 3
type Door = invitation | own_name | new_dish | dish_name | new_dinner | correction

// Gives `name` at this door, and returns the status. Ola and the soup are there to be renamed.
fn Door.give(self, name: Str, cook: TestClient, ola: Sailor, dinner_id: Str) -> Int {
  soup = cook.send(Server.logbook.entry(dinner_id)).dish_id
  var call = match self {
    :invitation => cook.new_call(Server.people.invite("NAME", "other@example.com", :crew, :a))
    :own_name => ola.client.new_call(Server.account.rename(Edit.of("Ola", "NAME")))
    :new_dish => cook.new_call(Server.dishes.add("NAME"))
    :dish_name => cook.new_call(Server.dishes.rename(soup, Edit.of("Soup", "NAME")))
    :new_dinner => cook.new_call(Server.dinners.log(dinner_of("NAME", 0, [ola])))
    :correction => cook.new_call(
      Server.dinners.correct(
        dinner_id,
        Edit.of(dinner_of("Soup", 1, [ola]), dinner_of("NAME", 1, [ola])),
      )
    )
  }

  // A caller can also send a name that doesn't fit its type.
  call.body = call.body.replace(`"NAME"`, json.encode(name))
  call.send().status()
}

test "a name with unseen characters is only saved if it shows, reads forwards and isn't taken" (
  trick: Trick,
) {
  set_time_limit(5m)
  (door, shown) = (each(Door.all), each("", "Liv", "Siv"))
  var name = Text(shown)
  for (which, place) in trick.sorted_by(it => -(Int(it.1) % (shown.size + 1))) {
    at = Int(place) % (shown.size + 1)
    name = "{name[..at]}{unseen[which]}{name[at..]}"
  }

  play(() => {
    (cook, _, ola) = (hire_cook(), hire("Liv"), hire("Ola"))
    (_, dinner) = (cook.send(Server.dishes.add("Liv")), serve(cook, "Soup", 1, [ola]))
    status = door.give(name, cook, ola, dinner)
    is_new = shown == "Siv" and trick.all(it => it.0 >= 9)
    means_known_dish = shown == "Liv" and door is :new_dinner | :correction
    expect status == if is_new or means_known_dish { 200 } else { 400 }
    expect (current_names(cook) + cook.send(Server.dishes.names())).has(name) == is_new
  })
}

fn current_names(client: TestClient) -> List<Text> {
  client.send(Server.crew.list()).filter(it => not it.has_left).map(it => copy it.name)
}

test "someone who comes back after their name was taken gets a number" {
  play(() => {
    (cook, ola) = (hire_cook(), hire("Ola"))
    cook.send(Server.people.set_disabled(ola.id, true))
    cook.send(Server.people.invite("Ola", "other@example.com", :crew, :a))
    cook.send(Server.people.set_disabled(ola.id, false))
    expect current_names(cook) == ["Admin", "Kari", "Ola", "Ola 2"]
    expect signed_in("Ola").send(Server.account.my_name()) == "Ola 2"
  })
}

test "so does an admin who is added beside the first" {
  play(() => {
    start(["ADMIN_EMAIL=second@example.com"])
    expect current_names(signed_in("second")) == ["Admin", "Admin 2"]
  })
}

test "dishes and diners that go by name do so whatever their capitals" {
  play(() => {
    (cook, diners) = (hire_cook(), ["Ola", "eva", "Liv"].map(name => hire(name)))
    for dish in ["Tacos", "bacalao", "Komle"] { feed(cook, dish, 10, diners, [4, 4, 4]) }
    cook.send(Server.crew.change_shift(:a))
    candidates = cook.send(Server.tonight.outlook()).candidates
    expect candidates.map(it => Text(it.dish.name)) == ["bacalao", "Komle", "Tacos"]
    expect candidates[0].appetites.map(it => copy it.name) == ["eva", "Liv", "Ola"]
    expect cook.send(Server.dishes.names()) == ["bacalao", "Komle", "Tacos"]
  })
}
