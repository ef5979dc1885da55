import calls { Edit }
import test_tabs { css }
import server/scenarios { wait }
import ./account
import ./crew
import ./ferry { hire, hire_cook, rows, serve }
import ./main { play }
import ./people

with scenarios

test "the log has each dinner's figures, newest first, and can be searched" with test_tabs {
  play(() => {
    (cook, ola, liv, per) = (hire_cook(), hire("Ola"), hire("Liv"), hire("Per"))
    tab = ola.client.open_tab("/dinners")
    expect tab.is_visible("No dinners have been logged yet.") and not tab.is_visible("Log a dinner")
    tacos = serve(cook, "Tacos", 1, [ola, liv, per])
    soup = serve(cook, "Fish soup", 2, [ola, liv, per])
    _ = serve(cook, "Pizza", 0, [liv])
    for (diner, score) in [(ola, 2), (liv, 4), (per, 5)] { diner.rate(soup, score) }
    for diner in [liv, per] { diner.rate(tacos, 5) }
    tab.reload()
    expect rows(tab, 5) == [
      "Pizza | Mon, Mar 1, 2027 | 0 of 1 | Too few ratings | Didn't eat",
      "Tacos | Sun, Feb 28, 2027 | 2 of 3 | Too few ratings | To rate",
      "Fish soup | Sat, Feb 27, 2027 | 3 of 3 | 3.7 | 2",
    ]
    tab.visit("/dinners?search=soup")
    expect tab.texts(css(".row-link")) == ["Fish soup"]
  })
}

test "the log's second page starts where the first ends" with test_tabs {
  play(() => {
    (cook, ola) = (hire_cook(), hire("Ola"))
    for ago in 0..27 { _ = serve(cook, "Stew {ago}", ago, [ola]) }
    expect cook.open_tab("/dinners?page=2").texts(css(".row-link")) == ["Stew 25", "Stew 26"]
  })
}

test "a new dinner starts with today and those aboard, and is logged once whatever the network does"
    with test_tabs {
  play(() => {
    (cook, _, _) = (hire_cook(), hire("Ola", :a), hire("Liv", :b))
    cook.send(Server.crew.change_shift(:a))
    tab = cook.open_tab("/dinners/new?dish=Tacos")
    expect tab.is_checked("Ola") and not tab.is_checked("Liv")
    expect tab.is_visible("That isn't on the menu, so it will be added.")
    tab.click("Kari")
    tab.set_network(each(:ok, :lost_reply(1), :repeat(5s)))
    tab.click("Log dinner")
    wait(45s)
    expect rows(cook.open_tab("/dinners"), 5)
      == ["Tacos | Mon, Mar 1, 2027 | 0 of 2 | Too few ratings | To rate"]
  })
}

test "the form explains each mistake" with test_tabs {
  play(() => {
    tab = hire_cook().open_tab("/dinners/new")
    tab.click("Log dinner")
    expect tab.screen().contains("Enter a dish's name")
    tab.type("Dish", "Tacos")
    tab.click("Log dinner")
    expect tab.screen().contains("Tick everyone who ate.")
    tab.click("Kari")
    tab.type("Day", "2027-03-02")
    tab.click("Log dinner")
    expect tab.is_visible("That day hasn't come yet.") and tab.value("Dish") == "Tacos"
  })
}

test "the crew are told that they can't log a dinner" with test_tabs {
  play(() => {
    tab = hire("Ola").client.open_tab("/dinners/new")
    expect tab.texts(css("h1")) == ["You don't have permission to do that."]
  })
}

test "a dinner shows everyone's own gap, and only the cook sees who said what" with test_tabs {
  play(() => {
    (cook, ola, liv, per) = (hire_cook(), hire("Ola"), hire("Liv"), hire("Per"))
    soup = serve(cook, "Fish soup", 1, [ola, liv, per])
    _ = (serve(cook, "Fish soup", 21, [ola, liv]), serve(cook, "Fish soup", 4, [liv]))
    _ = (serve(cook, "Tacos", 2, [ola, liv, per]), serve(cook, "Fish soup", 0, [ola]))
    ola.rate(soup, 5)
    per.rate(soup, 4)
    phone = liv.client.open_tab("/dinners/{soup}")
    phone.click("2: Meh")
    phone.type("A word to the cook", "Again?")
    phone.click("Send rating")
    expect phone.texts(css(".stats dd")) == ["3.7", "3 of 3", "2", "“Again?”"]
    expect rows(phone, 2) == ["Liv | 3 days", "Ola | 20 days", "Per | First time"]
    expect not phone.is_visible("Send rating") and not phone.is_visible("Delete")

    galley = cook.open_tab("/dinners/{soup}")
    expect rows(galley, 3)
      == ["Liv | 3 days | 2 “Again?”", "Ola | 20 days | 5", "Per | First time | 4"]
    expect not galley.is_visible("Send rating")
  })
}

test "a cook corrects who ate a dinner, and then deletes it" with test_tabs {
  play(() => {
    (cook, ola, _) = (hire_cook(), hire("Ola"), hire("Liv"))
    soup = serve(cook, "Fish soup", 0, [ola])
    ola.rate(soup, 3)
    tab = cook.open_tab("/dinners/{soup}")
    for button in ["Correct", "Liv", "Ola", "Save"] { tab.click(button) }
    expect tab.is_visible("Ola has rated this dinner, and has to stay on its list.")
    for button in ["Ola", "Save"] { tab.click(button) }
    expect tab.texts(css(".stats dd")) == ["Too few ratings", "1 of 2"]
    tab.click("Delete")
    expect tab.is_visible("Its 1 rating will be deleted too.")
    tab.click("Delete dinner")
    expect tab.is_visible("No dinners have been logged yet.")
  })
}

test "a ticked diner who leaves the crew stays on the form, and is told from a namesake"
    with test_tabs {
  play(() => {
    (cook, ola) = (hire_cook(), hire("Ola"))
    cook.send(Server.crew.change_shift(:a))
    tab = cook.open_tab("/dinners/new")
    tab.type("Dish", "Tacos")
    cook.send(Server.people.set_disabled(ola.id, true))
    cook.send(Server.people.invite("Ola", "other@example.com", :crew, :a))
    wait(5s)
    expect tab.texts(css(".tick")) == ["Ola (left)", "Ola", "Admin", "Kari"]
    expect tab.is_checked("Ola (left)") and not tab.is_checked("Ola")
  })
}

type Upheaval = leaves | is_replaced | changes_name | changes_shift | goes_ashore

test "whatever happens to a diner meanwhile, a dinner form saves just the ticks that it shows"
    with test_tabs {
  (upheaval, is_correction) = (each(Upheaval.all), each(false, true))
  play(() => {
    (cook, ola, liv) = (hire_cook(), hire("Ola"), hire("Liv"))
    first = serve(cook, "Cod", 1, [liv])
    cook.send(Server.crew.set_aboard(liv.id, true))
    tab = cook.open_tab(
      if is_correction { "/dinners/{first}/correct" } else { "/dinners/new?dish=Cod" }
    )
    tab.click("Ola")
    match upheaval {
      :leaves | :is_replaced => cook.send(Server.people.set_disabled(ola.id, true))
      :changes_name => _ = ola.client.send(Server.account.rename(Edit.of("Ola", "Olav")))
      :changes_shift => cook.send(Server.crew.set_shift(ola.id, :b))
      :goes_ashore => cook.send(Server.crew.change_shift(:b))
    }

    if upheaval is :is_replaced {
      cook.send(Server.people.invite("Ola", "other@example.com", :crew, :a))
    }

    wait(5s)
    labels = tab.texts(css(".tick"))
    expect Set.of(labels).size == labels.size
    ticked =
      labels.filter(label => tab.is_checked(label)).map(label => label.replace(" (left)", ""))
    tab.click(if is_correction { "Save" } else { "Log dinner" })
    expect tab.texts(css("tbody td:first-child")).sorted() == ticked.sorted()
  })
}
