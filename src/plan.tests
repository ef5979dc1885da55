import calls { Edit }
import test_tabs { css }
import server/scenarios { anonymous, kill, start, wait }
import ./crew
import ./ferry { feed, hire_cook, invite, serve }
import ./main { play }
import ./people
import ./ratings
import ./reports
import ./spell { day, run, Spell }
import ./stores
import ./tonight

with scenarios

// ## Who is expected

test "today goes by the ticks, and a list replaces those of its run and no others" {
  play(() => {
    spell = Spell()
    expect spell.days().map(it => it.date) == day(0).through(day(27))
    expect spell.lists() == List.filled(14, Text("Liv Ola Per")) + List.filled(14, Text(""))
    spell.list(2, 3, spell.b + [spell.a[1], spell.a[1]])
    spell.list(3, 3, [])
    spell.cook.send(Server.crew.set_aboard(spell.a[0].id, false))
    expect spell.lists()[..5] == ["Ola Per", "Liv Ola Per", "Eva Jon Ola Siv", "", "Liv Ola Per"]
  })
}

test "when a day comes, the ticks take the place of its list" {
  play(() => {
    spell = Spell()
    spell.list(1, 2, spell.b)
    wait(24h)
    expect spell.lists()[..3] == ["Liv Ola Per", "Eva Jon Siv", "Liv Ola Per"]
  })
}

test "someone who leaves is taken off every list, and doesn't come back to them" {
  play(() => {
    spell = Spell()
    (ann, ola) = (invite(spell.cook, "Ann").id, copy spell.a[1].id)
    spell.cook.send(Server.plan.set_expected([ann, ola], run(27, 27)))
    expect spell.lists()[27] == "Ann Ola"
    spell.cook.send(Server.people.withdraw(ann))
    for is_disabled in [true, false] {
      spell.cook.send(Server.people.set_disabled(ola, is_disabled))
      expect spell.lists() == List.filled(14, Text("Liv Per")) + List.filled(14, Text(""))
    }
  })
}

test "a list that's refused gives its reason, and changes nothing" {
  play(() => {
    spell = Spell()
    spell.cook.send(Server.people.set_disabled(spell.b[1].id, true))
    (before, eva) = (spell.days(), spell.b[..1])
    for (first, last, reason) in [
      (0, 3, "Today goes by who is ticked aboard, so its list can't be set."),
      (-1, 3, "That day has passed. The plan begins today."),
      (5, 4, "The last day can't be before the first."),
      (20, 28, "The plan only goes 27 days ahead."),
    ] {
      expect spell.list(first, last, eva) fails e and e.message == reason
    }

    expect spell.list(1, 3, spell.b) fails e and e.message == "Jon has left the crew."
    expect spell.cook.send(Server.plan.set_expected(["stowaway"], run(1, 3))) fails e
      and e.message == "That person isn't one of the crew."
    expect spell.days() == before
  })
}

test "a new plan has 28 days, with nobody on them" with test_tabs {
  play(() => {
    tab = hire_cook().open_tab("/")
    tab.click("Plan")
    dates = tab.texts(css(".plan-date"))
    expect dates[..2] == ["Today Mar 1", "Tue Mar 2"] and dates[27..] == ["Sun Mar 28"]
    expect tab.texts(css(".expected"))
      == [Text("Nobody aboard")] + List.filled(27, Text("Nobody expected"))
  })
}

test "a shift's shortcut takes the other's place, and leaves relief crew ticked" with test_tabs {
  play(() => {
    tab = Spell().cook.open_tab("/plan")
    tab.click("Who is expected")
    expect tab.value("First day") == "2027-03-02" and tab.value("Last day") == "2027-03-15"
    for target in ["Kari", "Expect Shift A", "Expect Shift B", "Jon"] { tab.click(target) }
    tab.type("First day", "2027-03-04")
    tab.type("Last day", "2027-03-03")
    tab.click("Save")
    expect tab.is_visible("The last day can't be before the first.")
    tab.type("Last day", "2027-03-05")
    tab.click("Save")
    (a, b) = ("3 expected: Liv, Ola, and Per", "3 expected: Eva, Kari, and Siv")
    expect tab.texts(css(".expected"))[..6] == ["3 aboard: Liv, Ola, and Per", a, a, b, b, a]
  })
}

test "a day's own form starts with its list, and marks someone who leaves meanwhile"
    with test_tabs {
  play(() => {
    spell = Spell()
    tab = spell.cook.open_tab("/plan")
    tab.click("Who is expected on Mar 3")
    spell.cook.send(Server.people.set_disabled(spell.a[1].id, true))
    wait(10s)
    tab.click("Per")
    tab.click("Save")
    expect tab.is_visible("Ola has left the crew.")
    tab.click("Ola (left)")
    tab.click("Save")
    expect spell.lists()[1..4] == ["Liv Per", "Liv", "Liv Per"]
    for target in ["Who is expected on Mar 3", "Liv", "Save"] { tab.click(target) }
    expect spell.lists()[1..4] == ["Liv Per", "", "Liv Per"]
  })
}

// ## Planning by hand

test "a cook sets a day's dish, changes it and clears it, and a new list keeps it" with test_tabs {
  play(() => {
    spell = Spell()
    spell.retire("Lutefisk")
    tab = spell.cook.open_tab("/plan")
    for dish in ["Cod", "Tacos", "Nothing planned"] {
      tab.click("Dish for Mar 3")
      expect tab.texts(css("option")) == ["Nothing planned", "Cod", "Komle", "Soup", "Tacos"]
      tab.type("Dish", dish)
      tab.click("Save")
      spell.list(1, 3, spell.b)
      tab.reload()
      expect tab.texts(css(".plan-dish"))[1..4] == ["Nothing planned", dish, "Nothing planned"]
    }
  })
}

test "a dish that's refused gives its reason, and changes nothing" {
  play(() => {
    spell = Spell()
    spell.retire("Tacos")
    before = spell.days()
    expect spell.plan(-1, "Cod") fails e
      and e.message == "That day has passed. The plan begins today."
    expect spell.plan(28, "Cod") fails e and e.message == "The plan only goes 27 days ahead."
    expect spell.plan(3, "Tacos") fails e
      and e.message == "Tacos is retired, so it can't be planned."
    expect spell.cook.send(Server.plan.set_dish(day(3), Edit<Text?>.of(none, "gruel"))) fails e
      and e.message == "There's no such dish."
    expect spell.days() == before
  })
}

test "a dish can be planned for nobody, and stays, marked, once it's retired" with test_tabs {
  play(() => {
    spell = Spell()
    spell.plan(27, "Cod")
    spell.retire("Cod")
    tab = spell.cook.open_tab("/plan")
    expect tab.texts(css(".plan-dish"))[27] == "Cod retired"
    tab.click("Dish for Mar 28")
    expect tab.texts(css("option"))[1] == "Cod (retired)"
    tab.type("Dish", "Nothing planned")
    tab.click("Save")
    expect spell.dishes() == ""
  })
}

test "a form that's behind doesn't undo another cook's dish" {
  play(() => {
    spell = Spell()
    spell.plan(2, "Cod")
    expect spell.plan(2, "Komle") fails e and e.code == "changed_elsewhere"
    expect spell.dishes() == "2 Cod"
  })
}

test "an open form shows another cook's dish before it saves, and one that's canceled leaves nothing"
    with test_tabs {
  play(() => {
    spell = Spell()
    tab = hire_cook("Nils").open_tab("/plan")
    tab.click("Dish for Mar 3")
    tab.type("Dish", "Komle")
    spell.plan(2, "Cod")
    wait(10s)
    tab.click("Save")
    expect spell.dishes() == "2 Cod"
      and tab.texts(css("dialog"))[0].contains("This changed to “Cod”")
    for target in ["Cancel", "Dish for Mar 4", "Save"] { tab.click(target) }
    for target in [
      "Who is expected on Mar 3",
      "Expect Shift B",
      "Cancel",
      "Who is expected on Mar 4",
      "Save",
    ] {
      tab.click(target)
    }

    expect spell.dishes() == "2 Cod" and spell.lists()[2..4] == ["Liv Ola Per", "Liv Ola Per"]
  })
}

test "today's dinners take the place of its planned dish, for as long as any is logged"
    with test_tabs {
  play(() => {
    spell = Spell()
    spell.plan(0, "Cod")
    (komle, tacos) =
      (serve(spell.cook, "Komle", 0, spell.a), serve(spell.cook, "Tacos", 0, spell.b))
    tab = spell.cook.open_tab("/plan")
    expect tab.texts(css(".plan-dish"))[0] == "Komle Tacos logged"
    expect not tab.is_visible("Dish for Mar 1")
    spell.delete(komle)
    expect spell.dishes() == ""
    expect spell.plan(0, "Soup") fails e
      and e.message == "Today's dinner has been logged, so its plan can't be changed."
    spell.delete(tacos)
    expect spell.dishes() == "0 Cod"
  })
}

// ## Warnings

test "soup on day 6 is too soon for those expected who had it, and on day 7 it isn't"
    with test_tabs {
  play(() => {
    spell = Spell()
    spell.plan(6, "Soup")
    tab = spell.cook.open_tab("/plan")
    expect tab.texts(css(".plan-warning")) == ["Too soon for Liv, Ola, and Per until Mon, Mar 8."]
    expect tab.texts(css(".plan > li"))[6].contains("Too soon for")
    spell.list(6, 6, spell.b + [spell.a[1]])
    wait(10s)
    expect tab.texts(css(".plan-warning")) == ["Too soon for Ola until Mon, Mar 8."]
    spell.cook.send(Server.people.set_disabled(spell.a[1].id, true))
    wait(10s)
    expect tab.texts(css(".expected"))[6] == "3 expected: Eva, Jon, and Siv"
    expect tab.count(css(".plan-warning")) == 0
  })

  play(() => {
    spell = Spell()
    spell.plan(7, "Soup")
    expect spell.dishes() == "7 Soup" and spell.warnings() == []
  })
}

test "a planned day counts toward a later one, and changes nothing about tonight" with test_tabs {
  play(() => {
    spell = Spell()
    (cook, per) = (copy spell.cook, spell.a[2].client)
    before = (
      cook.open_tab("/").screen(),
      per.send(Server.ratings.waiting()),
      cook.send(Server.reports.list()),
    )
    for ahead in [2, 8] { spell.plan(ahead, "Cod") }
    expect spell.warnings() == ["8: Liv Ola Per until 9"]
    expect cook.send(Server.tonight.outlook()).candidates
        .first_where(it => it.verdict is :suggested)?.dish.name
      == "Cod"
    expect before
      == (
        cook.open_tab("/").screen(),
        per.send(Server.ratings.waiting()),
        cook.send(Server.reports.list()),
      )

    _ = serve(cook, "Cod", 1, spell.a[2..])
    expect spell.warnings() == ["2: Per until 6", "8: Liv Ola Per until 9"]
  })
}

test "a warning lasts until the last rest ends, and follows the ticks and the ratings" {
  play(() => {
    spell = Spell()
    for ahead in [0, 3] { spell.plan(ahead, "Komle") }
    _ = serve(spell.cook, "Komle", 2, spell.a[..1])
    for sailor in spell.a[..2] { spell.cook.send(Server.crew.set_aboard(sailor.id, false)) }
    expect spell.warnings() == ["3: Liv Per until 7"]

    // Shift B shows that komle is fine after four days, so Liv's five are enough.
    for ago in [30, 26] { feed(spell.cook, "Komle", ago, spell.b, [4, 4, 4]) }
    expect spell.warnings() == ["3: Per until 4"]
  })
}

test "a planned day that has passed is dropped, and never counts as eaten" with test_tabs {
  play(() => {
    spell = Spell()
    for ahead in [0, 3] { spell.plan(ahead, "Cod") }
    dishes = spell.cook.send(Server.reports.list())
    kill()
    start([])
    wait(13h + 50m)
    expect spell.warnings() == ["3: Liv Ola Per until 7"]
    tab = spell.cook.open_tab("/plan")
    wait(15m)
    expect tab.texts(css(".plan-date"))[0] == "Today Mar 2"
    expect spell.days().map(it => it.date) == day(1).through(day(28))
    expect spell.dishes() == "3 Cod" and spell.warnings() == [] and spell.lists()[27] == ""
    expect spell.cook.send(Server.reports.list()) == dishes
    spell.plan(28, "Cod")
    expect spell.dishes() == "3 Cod, 28 Cod"
  })
}

test "a day that had its own list doesn't count either, once it has passed" {
  play(() => {
    spell = Spell()
    for ahead in [1, 4] { spell.plan(ahead, "Cod") }
    wait(24h)
    expect spell.warnings() == ["4: Liv Ola Per until 8"]
    wait(24h)
    expect spell.dishes() == "4 Cod" and spell.warnings() == []
  })
}

// ## When the day comes

test "Tonight offers today's planned dish, until another is logged in its place" with test_tabs {
  play(() => {
    spell = Spell()
    for ahead in [0, 3] { spell.plan(ahead, "Cod") }
    expect spell.warnings() == ["3: Liv Ola Per until 7"]
    tab = spell.cook.open_tab("/")
    expect tab.texts(css(".planned-today p")) == ["Cod"]
    tab.click("Serve Cod as planned")
    expect tab.value("Dish") == "Cod"
    expect ["Eva", "Jon", "Kari", "Liv", "Ola", "Per", "Siv"].filter(it => tab.is_checked(it))
      == ["Liv", "Ola", "Per"]
    tab.type("Dish", "Komle")
    for target in ["Log dinner", "Tonight"] { tab.click(target) }
    expect tab.is_visible("On the table today: Komle") and not tab.is_visible("Planned for today")
    tab.click("Plan")
    expect tab.texts(css(".plan-dish"))[0] == "Komle logged" and spell.warnings() == []
    expect spell.cook.send(Server.stores.list(run(0, 3))).orders
        .map(it => "{it.dish} {it.portions}")
      == ["Cod 3"]

    spell.delete(spell.days()[0].served[0].id)
    expect spell.dishes() == "0 Cod, 3 Cod" and spell.warnings() == ["3: Liv Ola Per until 7"]
    tab.click("Tonight")
    expect tab.texts(css(".planned-today p")) == ["Cod"]
  })
}

test "the crew see today's planned dish and its warning, with nothing to serve or rate"
    with test_tabs {
  play(() => {
    spell = Spell()
    ola = spell.a[1].client
    before = (ola.send(Server.tonight.outlook()), ola.send(Server.ratings.waiting()))
    spell.plan(0, "Soup")
    expect before == (ola.send(Server.tonight.outlook()), ola.send(Server.ratings.waiting()))
    spell.retire("Soup")
    phone = ola.open_tab("/")
    expect phone.texts(css(".planned-today p"))
      == ["Soup retired", "Too soon for Liv, Ola, and Per until Mon, Mar 8."]
    expect not phone.is_visible("Serve Soup as planned")
  })
}

// ## Who may do what

test "the crew read the plan but can't change it, and a visitor sees nothing" with test_tabs {
  play(() => {
    spell = Spell()
    spell.plan(2, "Cod")
    (ola, before, cod) = (spell.a[1].client, spell.days(), some(spell.id_of("Cod")))
    expect ola.send(Server.plan.set_dish(day(1), Edit.of(none, cod))) fails e
      and e.kind is :forbidden
    expect ola.send(Server.plan.set_dish(day(2), Edit.of(cod, none))) fails e
      and e.kind is :forbidden
    expect ola.send(Server.plan.set_expected([], run(1, 2))) fails e and e.kind is :forbidden
    expect ola.send(Server.plan.fill(run(0, 9))) fails e and e.kind is :forbidden
    expect ola.send(Server.plan.days()) == before
    expect anonymous().send(Server.plan.days()) fails e and e.kind is :signed_out
    phone = ola.open_tab("/plan")
    expect phone.count(css(".plan > li")) == 28 and phone.count(css("main button")) == 0
    expect anonymous().open_tab("/plan").count(css(".plan")) == 0
  })
}
