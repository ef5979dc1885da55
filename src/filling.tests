import calls { Edit }
import tasks
import test_tabs { css }
import server/scenarios
import ./ferry { feed, hire_cook, serve }
import ./main { play }
import ./plan
import ./spell { day, run, Spell }

with scenarios

test "filling spreads the well-liked dishes, and names the days that stay empty" with test_tabs {
  play(() => {
    spell = Spell()
    tab = spell.cook.open_tab("/plan")
    for outcome in ["Planned 7 days.", "Planned 0 days."] {
      tab.click("Fill")
      tab.type("Last day", "2027-03-10")
      tab.click("Fill these days")
      expect tab.texts(css(".filled p"))
        == [outcome, "No dish qualifies for Mar 4, Mar 5, and Mar 7, so they stayed empty."]
      tab.click("Done")
      expect spell.dishes() == "0 Cod, 1 Komle, 2 Tacos, 5 Tacos, 7 Soup, 8 Cod, 9 Komle"
      expect tab.texts(css(".plan-dish"))[..4] == ["Cod", "Komle", "Tacos", "Nothing planned"]
      expect spell.warnings() == []
    }
  })
}

test "filling keeps a dish that another cook has just planned, and stays clear of it"
    with test_tabs {
  play(() => {
    spell = Spell()
    spell.retire("Tacos")
    tab = hire_cook("Nils").open_tab("/plan")
    tab.click("Fill")
    tab.type("Last day", "2027-03-08")
    spell.plan(6, "Cod")
    tab.click("Fill these days")
    expect spell.dishes() == "0 Komle, 6 Cod, 7 Soup"
    expect tab.is_visible(
      "No dish qualifies for Mar 2, Mar 3, Mar 4, Mar 5, and Mar 6, so they stayed empty."
    )
  })
}

test "filling goes by each day's own list, and passes over a day with nobody" with test_tabs {
  play(() => {
    spell = Spell()
    spell.change_over()
    tab = spell.cook.open_tab("/plan")
    tab.click("Fill")
    tab.type("Last day", "2027-03-07")
    tab.click("Fill these days")
    expect spell.dishes() == "0 Cod, 1 Komle, 2 Tacos, 3 Soup, 4 Cod, 5 Komle"
    expect tab.texts(css(".filled p"))
      == ["Planned 6 days.", "Nobody is expected on Mar 7, so it stayed empty."]
    expect spell.lists()[0] == "Liv Ola Per"
  })
}

test "a serving over 14 days away counts as none, and ties go by the shown average and then the name" {
  (ago, chosen) = each((13, "0 Cod"), (14, "0 Åkerkål"))
  play(() => {
    spell = Spell()
    spell.retire("Soup")

    // Cod's 4.33 and this one's 4.25 are both shown as 4.3, and Å goes with A.
    feed(spell.cook, "Åkerkål", ago, spell.a + spell.b, [4, 4, 4, 5])
    _ = spell.fill(0, 0)
    expect spell.dishes() == chosen
  })
}

test "filling passes over today once a dinner is logged, and counts that dinner" {
  play(() => {
    spell = Spell()
    dinner = serve(spell.cook, "Cod", 0, spell.a)
    expect spell.fill(0, 1) == Filled { count: 1 }
    spell.delete(dinner)
    expect spell.dishes() == "1 Komle"
  })
}

test "a run that isn't in the plan is refused whole" {
  play(() => {
    spell = Spell()
    expect spell.fill(-1, 3) fails e and e.message == "That day has passed. The plan begins today."
    expect spell.fill(3, 2) fails e and e.message == "The last day can't be before the first."
    expect spell.fill(0, 28) fails e and e.message == "The plan only goes 27 days ahead."
    expect spell.dishes() == ""
  })
}

test "when two cooks fill while a third plans by hand, no dish is replaced" {
  play(() => {
    spell = Spell()
    cooks = [copy spell.cook, hire_cook("Nils"), hire_cook("Tor")]
    by_hand = Server.plan.set_dish(day(1), Edit<Text?>.of(none, spell.id_of("Lutefisk")))
    simulate(only: [], () => {
      replies = tasks.map_index(3, i => if i == 1 {
        cooks[i].post_call(by_hand)
      } else {
        cooks[i].post_call(Server.plan.fill(run(0, 2)))
      })

      expect replies[0].status() == 200 and replies[2].status() == 200
      if replies[1].status() == 200 {
        expect spell.dishes() == "0 Cod, 1 Lutefisk, 2 Komle"
      } else {
        expect replies[1].contains("changed_elsewhere")
        expect spell.dishes() == "0 Cod, 1 Komle, 2 Tacos"
      }
    })
  })
}
