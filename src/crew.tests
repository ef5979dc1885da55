import test_tabs
import server/scenarios { TestClient, becomes_true, kill, start }
import ./ferry { hire, hire_cook }
import ./main { play }
import ./people
import ./account

with scenarios

fn names_aboard(client: TestClient) -> List<Text> {
  client.send(Server.crew.list()).filter(it => it.is_aboard).map(it => copy it.name)
}

test "a crew change swaps the shifts, leaves relief crew alone, and lasts through a restart"
    with test_tabs {
  play(() => {
    (cook, _, _) = (hire_cook(), hire("Ola", :a), hire("Liv", :b))
    tab = cook.open_tab("/")
    tab.click("Kari")
    tab.click("Change to Shift A")
    expect names_aboard(cook) == ["Kari", "Ola"]
    tab.click("Change to Shift B")
    expect tab.is_checked("Liv") and not tab.is_checked("Ola") and tab.is_visible("2 of 4")
    kill()
    start([])
    expect names_aboard(cook) == ["Kari", "Liv"]
  })
}

test "the crew tick only themselves, and the cook's screen follows" with test_tabs {
  play(() => {
    (cook, ola, liv) = (hire_cook(), hire("Ola"), hire("Liv"))
    (galley, phone) = (cook.open_tab("/"), ola.client.open_tab("/"))
    phone.click("Ola")
    expect becomes_true(15s, () => galley.is_checked("Ola"))
    expect phone.is_disabled("Liv") and not phone.is_visible("Change to Shift A")
    expect ola.client.send(Server.crew.set_aboard(liv.id, true)) fails e and e.kind is :forbidden
    expect ola.client.send(Server.crew.change_shift(:a)) fails e and e.kind is :forbidden
    expect ola.client.send(Server.crew.set_shift(ola.id, :b)) fails e and e.kind is :forbidden
  })
}

test "someone who has left is never aboard, and comes back ashore" {
  play(() => {
    (cook, ola) = (hire_cook(), hire("Ola"))
    cook.send(Server.crew.set_aboard(ola.id, true))
    cook.send(Server.people.set_disabled(ola.id, true))
    cook.send(Server.crew.change_shift(:a))
    expect cook.send(Server.crew.set_aboard(ola.id, true)) fails e
      and e.message == "Ola has left the crew."
    cook.send(Server.people.set_disabled(ola.id, false))
    expect names_aboard(cook).is_empty()
    cook.send(Server.crew.change_shift(:a))
    expect names_aboard(cook) == ["Ola"]
  })
}

test "a cook moves someone to the other shift, and they change their own name" with test_tabs {
  play(() => {
    (cook, ola) = (hire_cook(), hire("Ola", :a))
    cook.open_tab("/people").type("Ola's shift", "Shift B")
    phone = ola.client.open_tab("/account")
    phone.type("Your name", "Ola Vik")
    phone.click("Save name")
    cook.send(Server.crew.change_shift(:b))
    expect names_aboard(cook) == ["Ola Vik"]
  })
}

test "nobody is invited under a shipmate's name, or takes it" {
  play(() => {
    (cook, ola) = (hire_cook(), hire("Ola"))
    expect cook.send(Server.people.invite("ola ", "other@example.com", :crew, :b)) fails e
      and e.message.contains("already has that name")
    expect ola.client.send(Server.account.rename(calls.Edit.of("Ola", "Kari"))) fails e
      and e.message.contains("already has that name")
  })
}

test "a numbered name skips those that are taken, and still fits if the name was the longest" {
  var db = State {}
  longest = "Å".repeat(100)
  for name in ["Ola", "ola 2", longest] { db.crew.insert(name, CrewMember { name }) }
  expect free_name(db, "new", "Ola") == "Ola 3" and free_name(db, "Ola", "Ola") == "Ola"
  expect free_name(db, "new", longest) == "{"Å".repeat(45)} 2"
}

test "a number makes an older name a new one, which can't change the text's direction" {
  var db = State {}
  db.crew.insert("liv", CrewMember { name: "Liv" })
  expect free_name(db, "back", "\u{202e}Liv") == "Liv 2"
  expect free_name(db, "back", "\u{202e}viL") == "\u{202e}viL"
}
