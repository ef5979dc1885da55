import test_tabs { BrowserTab, css }
import server/scenarios { becomes_true, wait }
import ./crew
import ./ferry { feed, hire, hire_cook, hire_shifts, serve }
import ./main { play }
import ./setups { a_month_at_sea, six, six_aboard_after }

with scenarios

fn dishes_in(tab: BrowserTab) -> (List<Text>, List<Text>) {
  (tab.texts(css(".suggested .dish-name")), tab.texts(css(".too-soon .dish-name")))
}

test "a dish is too soon for the shift that had it, and suggested to the one that didn't"
    with test_tabs {
  play(() => {
    tab = a_month_at_sea().0.open_tab("/")
    expect tab.is_visible("Tick who is aboard, to see what they'd be glad of.")
    tab.click("Change to Shift A")
    expect dishes_in(tab) == (["Tacos", "Bacalao"], ["Fish soup"])
    expect tab.texts(css(".suggested .stars")) == ["4.0", "3.5"] and tab.is_visible("3 aboard")
    expect tab.texts(css(".suggested small"))
      == ["Nobody aboard has had it.", "Someone aboard last had it 7 days ago."]
    expect tab.is_visible("Falls from 4.7 to 2.3 when it's back in under 12 days.")
    expect tab.is_visible("Too soon for everyone aboard.") and tab.is_visible("Ready Sun, Mar 7")
    expect tab.texts(css(".others .dish-name")) == ["Lutefisk", "Komle"]

    tab.click("Change to Shift B")
    expect dishes_in(tab) == (["Fish soup", "Bacalao"], [])
    expect tab.is_visible("Someone aboard last had it 2 days ago. Give it 7 days, to be safe.")

    tab.click("Ola")
    expect dishes_in(tab) == (["Bacalao"], ["Fish soup"]) and tab.is_visible("Too soon for Ola.")
    expect tab.is_visible("Not a favorite. Someone aboard last had it 20 days ago.")
  })
}

test "a dish is ready when it has rested for the last person who had it" with test_tabs {
  play(() => {
    (cook, a, _) = a_month_at_sea()
    _ = serve(cook, "Fish soup", 4, a[2..])
    cook.send(Server.crew.change_shift(:a))
    wait(7 * 24h)
    tab = cook.open_tab("/")
    expect tab.is_visible("Too soon for Per.") and tab.is_visible("Ready Tue, Mar 9")
    tab.hide()
    wait(24h)
    tab.show()
    expect becomes_true(1m, () => dishes_in(tab) == (["Fish soup", "Tacos", "Bacalao"], []))
  })
}

test "the cook serves a suggestion, and those aboard are asked to rate it" with test_tabs {
  play(() => {
    (cook, a, b) = a_month_at_sea()
    (galley, aboard, ashore) =
      (cook.open_tab("/"), b[0].client.open_tab("/"), a[0].client.open_tab("/"))
    for button in ["Change to Shift B", "Serve Fish soup", "Log dinner", "Tonight"] {
      galley.click(button)
    }

    expect galley.is_visible("On the table today: Fish soup")
    expect dishes_in(galley) == (["Bacalao"], ["Fish soup"])
    wait(10s)
    expect aboard.is_visible("How was “Fish soup”?") and not aboard.is_visible("Serve Bacalao")
    expect not ashore.is_visible("Send rating")
  })
}

test "the three best liked dishes get cards, the rest are listed, and ties go by name"
    with test_tabs {
  play(() => {
    (cook, (a, _)) = (hire_cook(), hire_shifts())
    for (dish, score) in [("Pizza", 4), ("Tacos", 5), ("Cod", 4), ("Komle", 4), ("Stew", 3)] {
      feed(cook, dish, 10, a, [4, 4, score])
    }

    cook.send(Server.crew.change_shift(:a))
    tab = cook.open_tab("/")
    expect tab.texts(css(".dish-cards .dish-name")) == ["Tacos", "Cod", "Komle"]
    expect tab.texts(css(".suggested .list .dish-name")) == ["Pizza", "Stew"]
  })
}

test "a dish is suggested if its average rounds to 3.5, so from exactly 3.45" with test_tabs {
  play(() => {
    (cook, ola) = (hire_cook(), hire("Ola"))

    // These average 3.4545…, 3.45 and 3.4444…. Dinners 50 days apart are all fully rested.
    for (dish, threes, fours) in [("Cod", 6, 5), ("Komle", 11, 9), ("Stew", 5, 4)] {
      for i in 0..threes + fours {
        feed(cook, dish, 50 * (i + 1), [ola], [if i < threes { 3 } else { 4 }])
      }
    }

    cook.send(Server.crew.change_shift(:a))
    tab = cook.open_tab("/")
    expect dishes_in(tab) == (["Cod", "Komle"], [])
    expect tab.texts(css(".suggested .stars")) == ["3.5", "3.5"]
    expect tab.texts(css(".others .stars")) == ["3.4"]
  })
}

// ## Dishes that recover in stages

test "soup that's awful after a day and dull after three rests for 12" with test_tabs {
  play(() => {
    spell = six_aboard_after("Soup", [(27, []), (7, six(5)), (4, six(3)), (3, six(1))])
    tab = spell.cook.open_tab("/")
    expect dishes_in(tab) == ([], ["Soup"]) and tab.is_visible("Ready Wed, Mar 10")
    expect tab.is_visible("Falls from 5.0 to 2.0 when it's back in under 12 days.")
    tab.click("Soup")
    expect tab.texts(css(".stats dd"))[..3] == ["5.0", "from 6 ratings", "12 days"]
    expect tab.texts(css(".lesson"))[0].contains("2.0 when it's back in under 12 days (12 ratings)")
    expect tab.texts(css(".rest-meter")).count(it => it == "In 9 days") == 6
    expect tab.count(css(".mark")) == 3 and tab.count(css(".mark.early")) == 2
    for label in ["After 1 day: 1.0, from 6 ratings", "After 3 days: 3.0, from 6 ratings"] {
      expect tab.count(css(`.mark.early[aria-label="` + label + `"]`)) == 1
    }
  })
}

test "a second step that's missing, or too weak to convince, doesn't lengthen the rest"
    with test_tabs {
  (after_three_days, liking) = each((six(5), "5.0"), ([4, 4, 4, 5, 5, 5], "4.8"))
  play(() => {
    spell = six_aboard_after("Soup", [(27, []), (7, six(5)), (4, after_three_days), (3, six(1))])
    tab = spell.cook.open_tab("/")
    expect dishes_in(tab) == (["Soup"], []) and tab.texts(css(".suggested .stars")) == [liking]
    tab.click("Soup")
    expect tab.texts(css(".stats dd"))[..3] == [liking, "from 12 ratings", "2 days"]
  })
}

test "komle that recovers in three steps rests until the last" with test_tabs {
  play(() => {
    spell =
      six_aboard_after("Komle", [(36, []), (16, six(5)), (7, six(4)), (4, six(3)), (3, six(1))])
    tab = spell.cook.open_tab("/")
    expect dishes_in(tab) == ([], ["Komle"]) and tab.is_visible("Ready Sat, Mar 13")
    expect tab.is_visible("Falls from 5.0 to 2.7 when it's back in under 15 days.")
    tab.click("Komle")
    expect tab.texts(css(".stats dd"))[..3] == ["5.0", "from 6 ratings", "15 days"]
    expect tab.texts(css(".lesson"))[0].contains("2.7 when it's back in under 15 days (18 ratings)")
    expect tab.texts(css(".rest-meter")).count(it => it == "In 12 days") == 6
  })
}
