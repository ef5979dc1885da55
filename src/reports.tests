import test_tabs { css }
import server/scenarios
import ./ferry { feed, hire_cook, hire_shifts, rows, serve }
import ./main { play }

with scenarios

test "the list shows how well each dish is liked, and the rest that it needs" with test_tabs {
  play(() => {
    (cook, (a, _)) = (hire_cook(), hire_shifts())
    feed(cook, "Fish soup", 30, a, [5, 5, 4])
    feed(cook, "Fish soup", 27, a, [2, 2, 3])
    feed(cook, "Fish soup", 10, a, [5, 4, 5])
    feed(cook, "Tacos", 5, a, [4, 4, 4])
    feed(cook, "Tacos", 3, a, [4, 4, 5])
    _ = serve(cook, "Komle", 1, a)
    expect rows(cook.open_tab("/dishes"), 5) == [
      "Fish soup | 4.7 | Needs 10 days | 3 | Feb 19, 2027",
      "Tacos | 4.2 | Fine after 2 days | 2 | Feb 26, 2027",
      "Komle | Too few ratings | Still learning | 1 | Feb 28, 2027",
    ]
  })
}

test "a repeat for the other shift isn't a repeat, but one that nobody rated is" {
  play(() => {
    (cook, (a, b)) = (hire_cook(), hire_shifts())
    feed(cook, "Fish soup", 12, a, [5, 5, 5])
    feed(cook, "Fish soup", 10, b, [2, 2, 2])
    expect cook.send(Server.reports.list())[0].rest is :unknown
    _ = serve(cook, "Fish soup", 16, b)
    expect cook.send(Server.reports.list())[0].rest.days() == (6 + 42) / 2
  })
}
