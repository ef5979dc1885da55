// What next-day leftovers do to a dish's verdict. Day 0 is today.
import test_tabs { css }
import server/scenarios { wait }
import ../share/rest { Rest }
import ../share/scores { Average, Score }
import ./advice { Verdict }
import ./ferry { feed, hire_cook, hire_shifts, serve }
import ./main { play }
import ./setups { six, six_aboard_after }
import ./spell { Spell }
import ./tonight { Candidate }
import ./reports

with scenarios

// All six are aboard. They give 5s when they're rested, `leftovers` on four next days, and `repeat`
// for the stew of 4 days ago, which came after a gap of 4 days.
fn lamb_stew(leftovers: Score, repeat: Score) -> Spell {
  rested = [92, 71, 50, 29, 8].map(ago => (ago, six(5)))
  next_day = [91, 70, 49, 28].map(ago => (ago, six(leftovers)))
  six_aboard_after("Lamb stew", rested + next_day + [(4, six(repeat))])
}

fn stew_tonight(spell: Spell) -> Candidate {
  copy spell.cook.send(Server.tonight.outlook()).candidates[0]
}

fn figures(average: Average) -> Text { "{average.text()} of {average.count}" }

fn summary(learned: Rest) -> Text {
  match learned {
    :suffers(it) => "needs {it.days}: {figures(it.too_soon)}, then {figures(it.rested)}"
    :holds_up(days) => "fine after {days}"
    :unknown => "still learning"
  }
}

test "good leftovers don't hide that the stew bores after 4 days" {
  play(() => {
    spell = lamb_stew(5, 3)
    expect summary(stew_tonight(spell).dish.rest) == "needs 12: 3.0 of 6, then 5.0 of 30"
    expect stew_tonight(spell).verdict is :too_soon
    expect stew_tonight(spell).appetites.map(it => it.days_to_wait) == List.filled(6, 8)

    spell.list(1, 13, spell.a + spell.b)
    expect spell.fill(0, 13).count == 1 and spell.dishes() == "8 Lamb stew"
    wait(7 * 24h)
    expect stew_tonight(spell).verdict is :too_soon
    wait(24h)
    expect stew_tonight(spell).verdict is :suggested
  })
}

test "the third rating of a later repeat shows the drop that leftovers hid" {
  play(() => {
    (cook, (a, _)) = (hire_cook(), hire_shifts())
    for ago in [30, 29, 28, 27] { feed(cook, "Stew", ago, a, [5, 5, 5]) }
    repeat = serve(cook, "Stew", 23, a)
    for diner in a[..2] { diner.rate(repeat, 3) }
    expect summary(cook.send(Server.reports.list())[0].rest) == "fine after 1"
    a[2].rate(repeat, 3)
    learned = cook.send(Server.reports.list())[0].rest
    expect summary(learned) == "needs 23: 3.0 of 3, then 5.0 of 3"
    expect learned is :suffers(finding) and finding.leaves_out_next_day
  })
}

test "leftovers count like any other rating unless they hide a drop" with test_tabs {
  (leftovers, repeat, learned, verdict) = each(
    (5, 5, "fine after 1", Verdict.suggested),
    (1, 3, "needs 12: 1.4 of 30, then 5.0 of 30", Verdict.too_soon),
    (1, 5, "needs 3: 1.0 of 24, then 5.0 of 36", Verdict.suggested),
  )

  play(() => {
    spell = lamb_stew(leftovers, repeat)
    stew = stew_tonight(spell)
    expect summary(stew.dish.rest) == learned and stew.verdict == verdict
    expect stew.dish.liking?.text() == "5.0"
    expect not spell.cook.open_tab("/dishes/{stew.dish.id}").screen().contains("next-day")
  })
}

test "the stew's screen says that its average leaves the leftovers out, and still charts them"
    with test_tabs {
  play(() => {
    tab = lamb_stew(5, 3).cook.open_tab("/")
    expect tab.texts(css(".too-soon small"))
      == ["Falls from 5.0 to 3.0 when it's back in under 12 days.", "Too soon for everyone aboard."]

    tab.click("Lamb stew")
    expect tab.texts(css(".lesson")) == [
      "Yes. It gets 3.0 when it's back in under 12 days (6 ratings), and 5.0 once it has rested.",
      "The 3.0 leaves out next-day ratings, which would hide the drop. The chart still shows them.",
    ]

    expect tab.is_visible("After 1 day: 5.0, from 24 ratings")
    expect tab.is_visible("After 4 days: 3.0, from 6 ratings")
  })
}
