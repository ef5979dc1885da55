import test_tabs { css }
import server/scenarios
import ./ferry { feed, hire, hire_cook, hire_shifts, rows, serve }
import ./main { play }
import ./setups { a_month_at_sea }
import ./crew
import ./dishes

with scenarios

test "the list shows how well each dish is liked, and the rest that it needs" with test_tabs {
  play(() => {
    (cook, (a, _)) = (hire_cook(), hire_shifts())
    feed(cook, "Fish soup", 30, a, [5, 5, 4])
    feed(cook, "Fish soup", 27, a, [2, 2, 3])
    feed(cook, "Fish soup", 10, a, [5, 4, 5])
    feed(cook, "Tacos", 5, a, [4, 4, 4])
    feed(cook, "Tacos", 3, a, [4, 4, 5])
    _ = serve(cook, "Komle", 1, a)
    expect rows(cook.open_tab("/dishes"), 5) == [
      "Fish soup | 4.7 | Needs 10 days | 3 | Feb 19, 2027",
      "Tacos | 4.2 | Fine after 2 days | 2 | Feb 26, 2027",
      "Komle | Too few ratings | Still learning | 1 | Feb 28, 2027",
    ]
  })
}

test "a repeat for the other shift isn't a repeat, but one that nobody rated is" {
  play(() => {
    (cook, (a, b)) = (hire_cook(), hire_shifts())
    feed(cook, "Fish soup", 12, a, [5, 5, 5])
    feed(cook, "Fish soup", 10, b, [2, 2, 2])
    expect cook.send(Server.reports.list())[0].rest is :unknown
    _ = serve(cook, "Fish soup", 16, b)
    expect cook.send(Server.reports.list())[0].rest.days() == (6 + 42) / 2
  })
}

test "a dish's screen draws its scores by gap, and says who is ready for it" with test_tabs {
  play(() => {
    (cook, a, b) = a_month_at_sea()
    for sailor in [a[0], b[0]] { cook.send(Server.crew.set_aboard(sailor.id, true)) }
    tab = cook.open_tab("/dishes")
    tab.click("Fish soup")
    expect tab.texts(css(".stats dd"))
      == ["4.7", "from 6 ratings", "12 days", "learned", "3", "See the log"]
    expect tab.texts(css(".lesson")) == [
      "Yes. It gets 2.3 when it's back in under 12 days (3 ratings), and 4.7 once it has rested.",
    ]

    expect tab.count(css(".mark")) == 3 and tab.attribute(css(".zone"), "width") == "28%"
    early = css(".mark.early")
    expect tab.attribute(early, "aria-label") == "After 3 days: 2.3, from 3 ratings"
    expect tab.attribute(early, "x1") == "7%" and tab.attribute(early, "y1") == "67%"
    expect tab.attribute(css(`.mark[x1="50%"]`), "y1") == "7%"

    expect tab.texts(css(".appetites small"))[..2] == ["Had it 6 days ago", "Hasn't had it"]
    expect tab.texts(css(".rest-meter"))[..2] == ["In 6 days", "Ready"]
    expect tab.count(css(`.track [style*="50%"]`)) == 3
  })
}

test "a dish that has never been served says so" with test_tabs {
  play(() => {
    cook = hire_cook()
    tab = cook.open_tab("/dishes/{cook.send(Server.dishes.add("Komle"))}")
    expect tab.texts(css(".stats dd"))
      == ["Too few ratings", "7 days", "a guess, for now", "0", "See the log"]
    expect tab.is_visible("There will be a chart here once it has three ratings.")
  })
}

test "a cook reads everyone's notes on a dish, newest first, and a diner only their own"
    with test_tabs {
  play(() => {
    (cook, (a, _)) = (hire_cook(), hire_shifts())
    (newer, older) = (serve(cook, "Komle", 1, a), serve(cook, "Komle", 9, a))
    a[0].rate(older, 2, "Heavy")
    a[1].rate(newer, 5, "More bacon")
    a[2].rate(newer, 4)
    for (reader, notes) in [
      (cook, "More bacon, Heavy"),
      (a[0].client, "Heavy"),
      (a[2].client, ""),
    ] {
      tab = reader.open_tab("/dishes")
      tab.click("Komle")
      expect tab.texts(css(".remarks q")).join(", ") == notes
    }
  })
}

test "a dish's screen has the five latest notes that its reader may see" with test_tabs {
  play(() => {
    (cook, liv, ola) = (hire_cook(), hire("Liv"), hire("Ola"))
    for ago in 1..=7 {
      (dinner, author) = (serve(cook, "Komle", ago, [liv, ola]), if ago == 7 { ola } else { liv })
      author.rate(dinner, 4, if ago == 2 { "" } else { "Note {ago}" })
    }

    for (reader, notes) in [
      (cook, "Note 1, Note 3, Note 4, Note 5, Note 6"),
      (ola.client, "Note 7"),
    ] {
      tab = reader.open_tab("/dishes")
      tab.click("Komle")
      expect tab.texts(css(".remarks q")).join(", ") == notes
    }
  })
}

test "a mark spans the gaps that it pools" with test_tabs {
  play(() => {
    (cook, (a, _)) = (hire_cook(), hire_shifts())
    for ago in [28, 21, 0] { feed(cook, "Komle", ago, a, [3]) }
    tab = cook.open_tab("/dishes")
    tab.click("Komle")
    mark = css(".mark")
    expect tab.attribute(mark, "aria-label") == "After 7 to 42+ days: 3.0, from 3 ratings"
    expect tab.attribute(mark, "x1") == "16%" and tab.attribute(mark, "x2") == "100%"
  })
}
