import test_tabs { css }
import server/scenarios
import ./ferry { hire, hire_cook, serve }
import ./main { play }
import ./setups { a_month_at_sea }

with scenarios

test "a cook adds a dish, but not twice, and not without a name" with test_tabs {
  play(() => {
    tab = hire_cook().open_tab("/dishes")
    for name in [" Fårikål ", "FÅRIKÅL"] {
      tab.type("New dish", name)
      tab.click("Add dish")
    }

    expect tab.is_visible("There's already a dish with that name.")
    tab.type("New dish", " ")
    tab.click("Add dish")
    expect tab.is_visible("Enter a dish's name of up to 60 characters.")
    expect tab.texts(css(".row-link")) == ["Fårikål"]
  })
}

test "the crew can't add a dish" with test_tabs {
  play(() => {
    ola = hire("Ola").client
    expect not ola.open_tab("/dishes").is_visible("Add dish")
    expect ola.send(Server.dishes.add("Pizza")) fails e and e.kind is :forbidden
  })
}

test "a renamed dish keeps what's been learned, and can't take another's name" with test_tabs {
  play(() => {
    tab = a_month_at_sea().0.open_tab("/dishes")
    for button in ["Fish soup", "Rename"] { tab.click(button) }
    tab.type("Name", "tacos")
    tab.click("Save")
    expect tab.screen().contains("There's already a dish with that name.")
    tab.type("Name", "Fiskesuppe")
    tab.click("Save")
    expect tab.texts(css("h1")) == ["Fiskesuppe"] and tab.is_visible("12 days")
  })
}

test "a retired dish is left out of the advice until it's put back" with test_tabs {
  play(() => {
    tab = a_month_at_sea().0.open_tab("/")
    for button in ["Change to Shift A", "Tacos", "Retire", "Tonight"] { tab.click(button) }
    expect not tab.is_visible("Tacos")
    for button in ["Dishes", "Tacos", "Put back on the menu", "Tonight"] { tab.click(button) }
    expect tab.is_visible("Serve Tacos")
  })
}

test "the dinner form says that a retired dish stays retired" with test_tabs {
  play(() => {
    cook = hire_cook()
    cook.send(Server.dishes.set_retired(cook.send(Server.dishes.add("Tacos")), true))
    expect cook.open_tab("/dinners/new?dish=Tacos").texts(css(".dish-field > .muted"))
      == ["That dish is retired. You can log it, but it stays out of the advice."]
  })
}

test "what either dinner form says of a dish is what saving it does" with test_tabs {
  (typed, is_correction) = (each("cod", "Fish  soup", "OLA’S TACOS", "Komle"), each(false, true))
  play(() => {
    (cook, ola) = (hire_cook(), hire("Ola"))
    dinner = serve(cook, "Cod", 1, [ola])
    _ = cook.send(Server.dishes.add("Fish soup"))
    cook.send(Server.dishes.set_retired(cook.send(Server.dishes.add("Ola's tacos")), true))
    tab = cook.open_tab(if is_correction { "/dinners/{dinner}/correct" } else { "/dinners/new" })
    tab.click("Kari")
    tab.type("Dish", typed)
    hint = tab.texts(css(".dish-field > .muted"))[0]
    tab.press_in(css("form .primary"), "enter")
    tab.click("About this dish")
    expect hint.contains("will be added") == (cook.send(Server.dishes.names()).size == 3)
    expect hint.contains("retired") == tab.is_visible("Put back on the menu")
  })
}

test "if an older menu has two dishes that look alike, each is still found by its own name" {
  var db = State {}
  for (id, name) in [("first", "Fish  soup"), ("second", "Fish soup")] {
    db.dishes.insert(id, Dish { name })
  }

  expect find(db, "fish  soup") == "first" and find(db, "fish soup") == "second"
}

test "a third spelling of two such dishes goes to the one that's on the menu" {
  var db = State {}
  db.dishes.insert("first", Dish { name: "Ola's pie", is_retired: true })
  db.dishes.insert("second", Dish { name: "Ola’s pie" })
  expect find(db, "Ola‘s pie") == "second" and find(db, "Ola's  pie") == "first"
}
