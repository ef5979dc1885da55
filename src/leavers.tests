// Listing someone who has left the crew at a dinner.
import test_tabs { BrowserTab, css }
import server/scenarios { anonymous, TestClient }
import ./account
import ./ashore
import ./crew
import ./ferry { days_ago, hire, hire_cook, invite, Sailor, serve }
import ./logbook
import ./main { play }
import ./people

with scenarios, test_tabs

fn take_off(cook: TestClient, person: Sailor, ago: Int) {
  expect cook.send(Server.ashore.take_off(person.id, days_ago(ago), days_ago(ago))).count == 1
}

fn diners(cook: TestClient, dinner_id: Str) -> List<(Text, Int?)> {
  places = cook.send(Server.logbook.entry(dinner_id)).places
  places.sorted_by(it => it.name[..]).map(it => (copy it.name, it.gap))
}

fn boxes(tab: BrowserTab) -> List<Text> { tab.texts(css(".tick")) }

test "a cook lists two leavers again at the dinner that she took them off" {
  play(() => {
    (cook, liv, per) = (hire_cook(), hire("Liv"), hire("Per"))
    nils = invite(cook, "Nils", :b)
    _ = serve(cook, "Soup", 30, [liv, per])
    (soup, last) = (serve(cook, "Soup", 2, [liv, per, nils]), serve(cook, "Soup", 1, [liv, per]))
    per.rate(last, 4)
    cook.send(Server.people.set_disabled(per.id, true))
    cook.send(Server.people.withdraw(nils.id))
    for leaver in [per, nils] { take_off(cook, leaver, 2) }
    expect diners(cook, last) == [("Liv", some(1)), ("Per", some(29))]

    (phone, shipmates) = (cook.open_tab("/dinners/{soup}"), cook.send(Server.crew.list()))
    phone.resize(390, 800)
    phone.click("Correct")
    expect boxes(phone) == ["Liv", "Admin", "Kari"]
    for button in ["Those who have left", "Per (left)", "Nils (left)"] { phone.click(button) }
    expect boxes(phone) == ["Liv", "Admin", "Kari", "Nils (left)", "Per (left)"]
    phone.click("Save")
    expect diners(cook, soup) == [("Liv", some(28)), ("Nils", none), ("Per", some(28))]
    expect diners(cook, last) == [("Liv", some(1)), ("Per", some(1))]

    expect cook.send(Server.crew.list()) == shipmates
    expect anonymous().send(Server.account.sign_in("per@example.com", "a-password")) fails _
    phone.visit("/dinners/new")
    expect boxes(phone) == ["Liv", "Admin", "Kari"] and not phone.is_visible("Those who have left")
  })
}

type Fate = stays | is_disabled | is_invited | is_withdrawn | is_disabled_invitee | is_replaced

// Returns Nils, and the label on his box.
fn Fate.befall_nils(self, cook: TestClient) -> (Sailor, Text) {
  nils = if self is :stays | :is_disabled { hire("Nils") } else { invite(cook, "Nils", :b) }
  match self {
    :stays | :is_invited => return (nils, "Nils")
    :is_disabled | :is_disabled_invitee => cook.send(Server.people.set_disabled(nils.id, true))
    :is_withdrawn | :is_replaced => cook.send(Server.people.withdraw(nils.id))
  }

  if self is :is_replaced { _ = invite(cook, "Nils", :b) }
  (nils, "Nils (left)")
}

test "whoever can be taken off a dinner can be put back on the page, and nothing else changes" {
  (fate, is_by_correction) = (each(Fate.all), each(false, true))
  play(() => {
    (cook, liv) = (hire_cook(), hire("Liv"))
    (nils, label) = fate.befall_nils(cook)
    soup = serve(cook, "Soup", 2, [liv, nils])
    before = (cook.send(Server.logbook.entry(soup)), cook.send(Server.crew.list()))
    accounts = cook.send(Server.people.list())
    tab = cook.open_tab("/dinners/{soup}")
    if is_by_correction {
      for button in ["Correct", label[..], "Save"] { tab.click(button) }
    } else {
      take_off(cook, nils, 2)
    }

    expect diners(cook, soup) == [("Liv", none)]
    tab.visit("/dinners/{soup}/correct")
    if tab.is_visible("Those who have left") { tab.click("Those who have left") }
    for button in [label[..], "Save"] { tab.click(button) }
    expect (cook.send(Server.logbook.entry(soup)), cook.send(Server.crew.list())) == before
    expect cook.send(Server.people.list()) == accounts
  })
}

test "putting the leavers away again hides no tick" {
  play(() => {
    (cook, liv, ola, per) = (hire_cook(), hire("Liv"), hire("Ola"), hire("Per"))
    soup = serve(cook, "Soup", 2, [liv])
    tab = cook.open_tab("/dinners/{soup}/correct")
    expect not tab.is_visible("Those who have left")
    for leaver in [liv, ola, per] { cook.send(Server.people.set_disabled(leaver.id, true)) }
    tab.reload()
    for button in ["Those who have left", "Per (left)", "Those who have left"] { tab.click(button) }
    expect boxes(tab) == ["Liv (left)", "Per (left)", "Admin", "Kari"]
    expect tab.is_checked("Liv (left)") and tab.is_checked("Per (left)")
    tab.click("Save")
    expect diners(cook, soup) == [("Liv", none), ("Per", none)]
  })
}
