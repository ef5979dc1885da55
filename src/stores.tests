import test_tabs { BrowserTab, css }
import server/scenarios
import ./dishes
import ./ferry { hire_cook, rows, serve }
import ./main { play }
import ./setups { SickLeave }
import ./spell { run, Spell }
import ./plan

with scenarios

test "the stores have a portion for each person expected on each of a dish's days" with test_tabs {
  play(() => {
    spell = Spell()
    spell.change_over()
    _ = spell.fill(0, 6)
    for (ahead, dish) in [(7, "Cod"), (13, "Soup"), (14, "Lutefisk")] { spell.plan(ahead, dish) }
    spell.retire("Tacos")
    tab = spell.a[1].client.open_tab("/plan")
    tab.click("Stores")
    expect rows(tab, 2) == ["Cod | 9", "Komle | 6", "Soup | 6", "Tacos (retired) | 4"]
    tab.type("Last day", "2027-03-07")
    expect rows(tab, 2) == ["Cod | 6", "Komle | 6", "Soup | 3", "Tacos (retired) | 4"]
    tab.type("First day", "2027-03-14")
    expect tab.is_visible("The last day can't be before the first.") and rows(tab, 2) == []
    tab.type("Last day", "2027-03-15")
    tab.reload()
    expect rows(tab, 2) == ["Lutefisk | 0", "Soup | 3"]
  })
}

test "the stores show no dish, or all 28" with test_tabs {
  play(() => {
    spell = Spell()
    tab = spell.cook.open_tab("/plan/stores?last=2027-03-28")
    expect tab.is_visible("No dish is planned for these days.")
    for ahead in 0..28 {
      _ = spell.cook.send(Server.dishes.add("Stew {28 - ahead}"))
      spell.plan(ahead, "Stew {28 - ahead}")
    }

    tab.reload()
    expect rows(tab, 2) == List.filled_by(28, at => "Stew {at + 1} | {if at < 14 { 0 } else { 3 }}")
  })
}

test "the stores name the days on which someone is expected and no dish is planned" with test_tabs {
  play(() => {
    spell = SickLeave().spell
    tab = spell.cook.open_tab("/plan/stores?last=2027-03-05")
    expect rows(tab, 2) == ["Soup | 3"]
      and tab.texts(css("main .alert")) == [
        "No dish is planned for Mar 1, Mar 2, and Mar 4, so these stores don't cover those 3 days.",
      ]
    _ = serve(spell.cook, "Tacos", 0, spell.a)
    tab.reload()
    expect tab.texts(css("main .alert"))
      == ["No dish is planned for Mar 2 and Mar 4, so these stores don't cover those 2 days."]
    tab.type("First day", "2027-03-03")
    expect tab.texts(css("main .alert"))
      == ["No dish is planned for Mar 4, so these stores don't cover that day."]
    tab.type("Last day", "2027-03-03")
    expect rows(tab, 2) == ["Soup | 3"] and tab.count(css("main .alert")) == 0
  })
}

test "the stores are refused for a day outside the plan" {
  play(() => {
    cook = Spell().cook
    expect cook.send(Server.stores.list(run(-1, 3))) fails e
      and e.message == "That day has passed. The plan begins today."
    expect cook.send(Server.stores.list(run(0, 28))) fails e
      and e.message == "The plan only goes 27 days ahead."
  })
}

test "Stores and Fill refuse a run that's wrong in two ways for its first day outside the plan" {
  play(() => {
    cook = hire_cook()
    for (first, last, reason) in [
      (30, 29, "The plan only goes 27 days ahead."),
      (-1, -2, "That day has passed. The plan begins today."),
      (-1, 28, "That day has passed. The plan begins today."),
    ] {
      expect cook.send(Server.stores.list(run(first, last))) fails e and e.message == reason
      expect cook.send(Server.plan.fill(run(first, last))) fails e and e.message == reason
    }
  })
}

test "each pair of date fields offers just the days that it may have" with test_tabs {
  play(() => {
    tab = hire_cook().open_tab("/plan/stores")
    expect day_fields(tab) == ["03-01 in 03-01..03-28", "03-14 in 03-01..03-28"]
    tab.type("Last day", "2027-03-05")
    tab.type("Last day", "")

    // A field that's cleared changes nothing.
    expect tab.address() == "/plan/stores?last=2027-03-05"
    for button in ["Back to the plan", "Fill"] { tab.click(button) }
    expect day_fields(tab) == ["03-01 in 03-01..03-28", "03-14 in 03-01..03-28"]
    for button in ["Cancel", "Who is expected"] { tab.click(button) }
    expect day_fields(tab) == ["03-02 in 03-02..03-28", "03-15 in 03-02..03-28"]
    for button in ["Cancel", "Dinners", "Was ashore"] { tab.click(button) }
    expect day_fields(tab) == [" in ..", " in .."]
  })
}

fn day_fields(tab: BrowserTab) -> List<Text> {
  ["First day", "Last day"].map(field => {
    (least, most) = (tab.attribute(field, "min") else "", tab.attribute(field, "max") else "")
    "{tab.value(field)} in {least}..{most}".replace("2027-", "")
  })
}
