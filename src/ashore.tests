import calls { Edit, ExportCall }
import tasks
import test_tabs { BrowserTab, css }
import time
import server/scenarios { anonymous, wait }
import ./crew
import ./dinners
import ./ferry { days_ago, dinner_of, hire, hire_cook, rows, Sailor, serve, signed_in }
import ./logbook
import ./main { play }
import ./people
import ./ratings
import ./reports
import ./setups { SickLeave }
import ./tonight

with scenarios

// `first` and `last` are days ago.
fn was_ashore(person: Sailor, first: Int, last: Int) -> ExportCall<TakenOff> {
  Server.ashore.take_off(person.id, days_ago(first), days_ago(last))
}

fn SickLeave.take_off(self, person: Sailor, first: Int, last: Int) -> TakenOff {
  @spell.cook.send(was_ashore(person, first, last))
}

fn label(dish: Str, date: time.Date) -> Text { "{dish} {time.days_between(date, days_ago(0))}" }

// A dinner with its days ago, its diners and their scores, as in "Komle 3: Liv 4, Ola".
fn SickLeave.line(self, id: Str) -> Text {
  entry = @spell.cook.send(Server.logbook.entry(id))
  places = entry.places.map(it => if it.rating is some(given) {
    "{it.name} {given.score}"
  } else {
    copy it.name
  })

  "{label(entry.dish, entry.date)}: {places.join(", ")}"
}

// The last week's dinners.
fn SickLeave.log(self) -> List<Text> { @ids.map(id => @line(id)) }

const without_ola: List<Text> = [
  "Komle 6: Liv, Ola, Per",
  "Cod 5: Liv, Per",
  "Tacos 4: Liv, Per",
  "Soup 3: Liv, Per",
  "Komle 3: Liv 4, Per 4",
  "Pizza 2: Liv, Ola, Per",
  "Cod 1: Liv 3, Ola 3, Per 3",
]

fn reminders(person: Sailor) -> List<Text> {
  person.client.send(Server.ratings.waiting()).map(it => label(it.dish, it.date))
}

test "Ola is taken off the dinners of those days, and can't rate them any more" {
  play(() => {
    ship = SickLeave()
    open_form = ship.ola.rating(ship.ids[3], 2)
    expect reminders(ship.ola).size == 5
    expect ship.take_off(ship.ola, 5, 3) == TakenOff { name: "Ola", count: 3 }
    expect ship.log() == without_ola
    expect reminders(ship.ola) == ["Pizza 2", "Komle 6"]
    expect ship.ola.client.send(open_form) fails e and e.message.contains("You aren't listed")
  })
}

// Liv's, Ola's and Per's gaps at yesterday's cod, and its rest.
fn SickLeave.cod(self) -> (List<Int>, Int) {
  entry = @spell.cook.send(Server.logbook.entry(@ids[6]))
  report = @spell.cook.send(Server.reports.one(entry.dish_id))
  (entry.places.filter_map(it => it.gap), report.dish.rest.days())
}

test "his gap and the dish's rest follow, and go back when he's listed again" {
  play(() => {
    ship = SickLeave()
    expect ship.cod() == ([4, 4, 4], 23)
    _ = ship.take_off(ship.ola, 5, 3)
    expect ship.cod() == ([4, 29, 4], 36)
    change = Edit.of(dinner_of("Cod", 5, [ship.liv, ship.per]), dinner_of("Cod", 5, ship.spell.a))
    _ = ship.spell.cook.send(Server.dinners.correct(ship.ids[1], change))
    expect ship.cod() == ([4, 4, 4], 23)
  })
}

// What Tonight suggests with Ola alone aboard. The ticks are put back afterwards.
fn SickLeave.suggested_for_ola(self) -> List<Text> {
  for other in [@liv, @per] { @spell.cook.send(Server.crew.set_aboard(other.id, false)) }
  candidates = @spell.cook.send(Server.tonight.outlook()).candidates
  for other in [@liv, @per] { @spell.cook.send(Server.crew.set_aboard(other.id, true)) }
  candidates
    .filter(it => it.verdict is :suggested)
    .map(it => "{it.dish.name} {it.dish.liking?.text() else never}")
}

test "the plan's warnings and tonight's advice follow, while his tick and the lists stay" {
  play(() => {
    ship = SickLeave()
    expect ship.spell.warnings() == ["2: Liv Ola Per until 4"] and ship.suggested_for_ola() == []
    _ = ship.take_off(ship.ola, 5, 3)
    expect ship.spell.warnings() == ["2: Liv Per until 4"]
    expect ship.spell.lists()[..5] == List.filled(4, Text("Liv Ola Per")) + [""]
    expect ship.suggested_for_ola() == ["Soup 4.7"]
  })
}

test "nothing changes for someone who was at none of those days' dinners" {
  play(() => {
    ship = SickLeave()
    before = ship.log()
    expect ship.take_off(ship.spell.b[0], 5, 3) == TakenOff { name: "Eva" }
    expect ship.take_off(ship.ola, 4, 4) == TakenOff { name: "Ola" } and ship.log() == before
    _ = ship.take_off(ship.ola, 5, 3)
    expect ship.take_off(ship.ola, 5, 3) == TakenOff { name: "Ola" } and ship.log() == without_ola
  })
}

test "an admin takes someone who has left off 28 days" {
  play(() => {
    ship = SickLeave()
    ship.spell.cook.send(Server.people.set_disabled(ship.ola.id, true))
    expect signed_in("admin").send(was_ashore(ship.ola, 29, 2))
      == TakenOff { name: "Ola", count: 5 }
    expect ship.log().filter(it => it.contains("Ola")) == ["Cod 1: Liv 3, Ola 3, Per 3"]
  })
}

test "the days can include today, and tomorrow from midnight in Norway" {
  play(() => {
    ship = SickLeave()
    (before, tacos) = (ship.log(), serve(ship.spell.cook, "Tacos", 0, ship.spell.a))
    expect ship.take_off(ship.per, 0, 0) == TakenOff { name: "Per", count: 1 }
    expect ship.line(tacos) == "Tacos 0: Liv, Ola" and ship.log() == before
    wait(13h)
    expect ship.take_off(ship.liv, 0, -1) fails e and e.message == "The last day hasn't come yet."
    wait(1h)
    expect ship.take_off(ship.liv, 0, -1).count == 1
  })
}

test "each refusal gives its reason, and changes nothing" {
  play(() => {
    ship = SickLeave()
    (ola, before) = (ship.ola, ship.log())
    expect ship.take_off(ola, 3, 5) fails e
      and e.message == "The last day can't be before the first."
    expect ship.take_off(ola, 0, -1) fails e and e.message == "The last day hasn't come yet."
    for (first, last) in [(70, 42), (30, 2)] {
      expect ship.take_off(ola, first, last) fails e
        and e.message == "That's 29 days. Choose 28 or fewer."
    }

    expect ship.take_off(Sailor { ..ola, id: "stowaway" }, 5, 3) fails e
      and e.message == "That person isn't one of the crew."
    expect ola.client.send(was_ashore(ola, 5, 3)) fails e and e.kind is :forbidden
    expect anonymous().send(was_ashore(ola, 5, 3)) fails e and e.kind is :signed_out
    expect ship.log() == before
  })
}

test "days that are wrong in two ways are refused as backwards first, and as too many last" {
  play(() => {
    (cook, ola) = (hire_cook(), hire("Ola"))
    expect cook.send(was_ashore(ola, -2, -1)) fails e
      and e.message == "The last day can't be before the first."
    expect cook.send(was_ashore(ola, 40, -1)) fails e
      and e.message == "The last day hasn't come yet."
  })
}

test "any two dates are either refused, or at most 28 days that have come" (
  first: time.Date,
  last: time.Date,
) {
  play(() => {
    (cook, ola) = (hire_cook(), hire("Ola"))
    reply = cook.post_call(Server.ashore.take_off(ola.id, first, last))
    is_allowed = last <= days_ago(0) and 0 <= time.days_between(first, last) < 28
    expect reply.status() < 500 and (reply.status() == 200) == is_allowed
  })
}

test "he stays at a dinner that he has rated or that has nobody else, and is taken off the rest" {
  play(() => {
    ship = SickLeave()
    toast = serve(ship.spell.cook, "Toast", 4, [ship.ola])
    outcome = ship.take_off(ship.ola, 5, 1)
    expect outcome.count == 4
    expect outcome.still_listed.map(it => (copy it.id, label(it.dish, it.date), it.reason))
      == [(copy toast, "Toast 4", :is_only_diner), (copy ship.ids[6], "Cod 1", :has_rated)]
    expect (ship.log() + [ship.line(toast)]).filter(it => it.contains("Ola"))
      == ["Komle 6: Liv, Ola, Per", "Cod 1: Liv 3, Ola 3, Per 3", "Toast 4: Ola"]
  })
}

test "a correction that was opened earlier doesn't list him again unnoticed" {
  play(() => {
    ship = SickLeave()
    change = Edit.of(dinner_of("Cod", 5, ship.spell.a), dinner_of("Hake", 5, ship.spell.a))
    _ = ship.take_off(ship.ola, 5, 3)
    expect ship.spell.cook.send(Server.dinners.correct(ship.ids[1], change)) fails e
      and e.code == "changed_elsewhere"
  })
}

test "if he rates while he's taken off, he either stays with his rating or goes without one" {
  play(() => {
    ship = SickLeave()
    rating = ship.ola.rating(ship.ids[3], 2)
    simulate(only: [], () => {
      replies = tasks.map_index(2, i => if i == 0 {
        ship.ola.client.post_call(rating)
      } else {
        ship.spell.cook.post_call(was_ashore(ship.ola, 5, 3))
      })

      expect replies[1].status() == 200
      expect (replies[0].status(), ship.line(ship.ids[3]), replies[1].contains("has_rated")) is (
        200,
        "Soup 3: Liv, Ola 2, Per",
        true,
      ) | (403, "Soup 3: Liv, Per", false)
    })
  })
}

test "when two cooks each take off one of a dinner's two diners at once, one stays" {
  play(() => {
    ship = SickLeave()
    (cooks, diners) = ([copy ship.spell.cook, hire_cook("Nils")], [ship.liv, ship.per])
    simulate(only: [], () => {
      outcomes = tasks.map_index(2, i => cooks[i].send(was_ashore(diners[i], 4, 4)))
      expect outcomes.map(it => (it.count, it.still_listed.size)).sorted() == [(0, 1), (1, 0)]
      stayer = outcomes.first_where(it => it.count == 0)?.name else never
      expect ship.line(ship.ids[2]) == "Tacos 4: {stayer}"
    })
  })
}

// ## The form

fn fill_in(tab: BrowserTab, name: Str, first: Int, last: Int) {
  tab.type("Person", name)
  tab.type("First day", "{days_ago(first)}")
  tab.type("Last day", "{days_ago(last)}")
}

// Returns what the cook is told.
fn use_the_form(tab: BrowserTab, name: Str, first: Int, last: Int) -> List<Text> {
  tab.click("Was ashore")
  fill_in(tab, name, first, last)
  tab.click("Save")
  tab.texts(css(".taken-off :is(p, a, small)"))
}

test "a cook on a phone is told how many dinners it was, whatever the network does" with test_tabs {
  play(() => {
    ship = SickLeave()
    phone = ship.spell.cook.open_tab("/dinners")
    phone.resize(390, 800)
    phone.click("Was ashore")
    fill_in(phone, "Ola", 5, 3)
    phone.set_network(each(:ok, :lost_reply(1), :repeat(5s)))
    phone.click("Save")
    wait(45s)
    expect phone.texts(css(".taken-off p")) == ["Ola was taken off 3 dinners."]
    phone.click("Done")
    expect ship.log() == without_ola
    expect rows(phone, 5)[2] == "Komle | Fri, Feb 26, 2027 | 2 of 2 | Too few ratings | Didn't eat"
  })
}

test "the form says when there were no dinners, and offers someone who has left" with test_tabs {
  play(() => {
    ship = SickLeave()
    ship.spell.cook.send(Server.people.set_disabled(ship.ola.id, true))
    tab = ship.spell.cook.open_tab("/dinners")
    for (name, first, last, told) in [
      ("Eva", 5, 3, "Eva wasn't listed at any dinner on those days, so nothing changed."),
      ("Ola (left)", 29, 2, "Ola was taken off 5 dinners."),
      ("Per", 2, 2, "Per was taken off 1 dinner."),
    ] {
      expect use_the_form(tab, name, first, last) == [told]
      tab.click("Done")
    }
  })
}

test "the form names each dinner where he's still listed, and links to it" with test_tabs {
  play(() => {
    ship = SickLeave()
    toast = serve(ship.spell.cook, "Toast", 4, [ship.ola])
    tab = ship.spell.cook.open_tab("/dinners")
    still_listed: List<Text> = [
      "Ola is still listed at 2 dinners.",
      "Toast, Thu, Feb 25",
      "Nobody else is listed. Correct it or delete it.",
      "Cod, Sun, Feb 28",
      "They've rated it, and a rating is final.",
    ]
    expect use_the_form(tab, "Ola", 5, 1) == ["Ola was taken off 4 dinners."] + still_listed
    tab.click("Done")
    expect use_the_form(tab, "Ola", 5, 1)
      == ["Ola couldn't be taken off any dinner, so nothing changed."] + still_listed
    tab.click("Toast, Thu, Feb 25")
    expect tab.address() == "/dinners/{toast}"
  })
}

test "the form starts empty, and shows why it's refused" with test_tabs {
  play(() => {
    ship = SickLeave()
    (before, tab) = (ship.log(), ship.spell.cook.open_tab("/dinners"))
    tab.click("Was ashore")
    expect ["Person", "First day", "Last day"].all(field => tab.value(field) == "")
    for (first, last, reason) in [
      (3, 5, "The last day can't be before the first."),
      (0, -1, "The last day hasn't come yet."),
      (70, 42, "That's 29 days. Choose 28 or fewer."),
    ] {
      fill_in(tab, "Ola", first, last)
      tab.click("Save")
      expect tab.is_visible(reason)
    }

    tab.click("Cancel")
    expect not tab.is_visible("Who was ashore?") and ship.log() == before
  })
}

test "Ola has no such button, and his open rating forms follow the change" with test_tabs {
  play(() => {
    ship = SickLeave()
    phone = ship.ola.client.open_tab("/dinners")
    expect phone.texts(css("h1")) == ["Dinners"] and not phone.is_visible("Was ashore")
    phone.visit("/rate")
    expect phone.count(css(".rating-form")) == 5
    _ = ship.take_off(ship.ola, 5, 3)
    wait(10s)
    expect phone.texts(css(".rating-form h2")) == ["How was “Pizza”?", "How was “Komle”?"]
  })
}
