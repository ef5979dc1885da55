// Correcting the address of someone who has been invited.
import test_tabs { BrowserTab, css }
import server/scenarios {
  anonymous, Checkpoint, checkpoint, kill, start, stored_rows, TestClient, wait,
}
import ./account { email_of, mailed_code, signed_in }
import ./crew
import ./ferry { feed, hire, hire_cook, hire_shifts, Sailor, serve }
import ./main { play }
import ./people { id_of, Person }
import ./ratings
import ./reset
import ./roles { Role }
import ./tonight

with scenarios, test_tabs

// Invites Nils to shift A at nlis@example.com. Returns his id, and the code in his link.
fn mistype_nils(staff: TestClient, role: Role = :crew) -> (Text, Text) {
  since = checkpoint()
  staff.send(Server.people.invite("Nils", "nlis@example.com", role, :a))
  (id_of(staff, "nlis"), mailed_code("nlis", since))
}

fn open_form(staff: TestClient, email: Str) -> BrowserTab {
  tab = staff.open_tab("/people")
  tab.click("Manage {email}")
  tab.click("Correct address")
  tab
}

fn save_form(tab: BrowserTab, email: Str) {
  tab.type("Email", email)
  tab.click("Send a new link")
}

// Uses the link, and says whether it worked.
fn accepts(code: Str) -> Bool {
  anonymous().send(Server.reset.set_password(code, "a-password")) catch e {
    expect e.code == "bad_code"
    return false
  }

  true
}

test "Nils keeps his shift, his tick and his dinner when his address is corrected" {
  play(() => {
    (cook, (a, b)) = (hire_cook(), hire_shifts())
    feed(cook, "Cod", 60, a + b, [5, 5, 5, 5, 5, 5])
    (id, first_code) = mistype_nils(cook)
    cook.send(Server.crew.set_aboard(id, true))
    cod = serve(cook, "Cod", 1, [Sailor { client: anonymous(), id }])

    (tab, since) = (open_form(cook, "nlis@example.com"), checkpoint())
    save_form(tab, "nils@example.com")
    expect tab.is_visible("A new link is on its way.") and tab.count(css("dialog")) == 0
    expect tab.is_visible("nils@example.com") and not tab.is_visible("nlis@example.com")
    expect tab.value("Nils's shift") == "a"
    expect not accepts(first_code) and accepts(mailed_code("nils", since))
    tab.click("Tonight")
    expect tab.is_checked("Nils") and tab.is_visible("1 of 9")

    judged = cook.send(Server.tonight.outlook()).candidates[0]
    expect judged.verdict is :just_had and judged.appetites.map(it => it.days_to_wait) == [6]
    Sailor { client: signed_in("nils"), id }.rate(cod, 4)

    (newcomer, newcomer_id) = people.invited("Nlis")
    expect newcomer_id != id and newcomer.send(Server.ratings.waiting()).is_empty()
    cook.send(Server.crew.set_aboard(newcomer_id, true))
    appetites = cook.send(Server.tonight.outlook()).candidates[0].appetites
    expect appetites.map(it => (copy it.name, it.days_since)) == [("Nils", some(1)), ("Nlis", none)]
  })
}

type Mailbox = nlis | nils | niels

type Event =
  | corrected(Mailbox)
  | invited_again
  | link_asked_for
  | disabled_and_enabled
  | expired
  | restarted

type History = List<Event> where it.size <= 6

fn codes_since(since: Checkpoint) -> List<Text> {
  wait(1m)
  since.outgoing_calls("MAIL").map(mail => Text(mail.body.lines()[0].cut('#').1 else never))
}

fn galley_rows() -> List<scenarios.StoredRow> {
  ["crew", "dishes", "dinners", "ratings"].flat_map(name => stored_rows(name))
}

// Checks that the address changes, and that nothing else about anyone does.
fn check_correction(staff: TestClient, id: Str, from: Mailbox, to: Mailbox) {
  (rows, everyone) = (galley_rows(), staff.send(Server.people.list()))
  (tab, since) = (open_form(staff, email_of(from.name)), checkpoint())
  save_form(tab, email_of(to.name))
  tab.close()
  expect codes_since(since) == [mailed_code(to.name, since)]
  expect galley_rows() == rows
  expect staff.send(Server.people.list()) == everyone.map(it => if it.id == id {
    Person { ..it, email: email_of(to.name) }
  } else {
    copy it
  })
}

test "whatever an invitation has been through, a correction keeps the person and ends every link" (
  history: History,
  last: Mailbox,
) {
  set_time_limit(2m)
  play(() => {
    (cook, ola, since) = (hire_cook(), hire("Ola"), checkpoint())
    (id, _) = mistype_nils(cook)
    ola.rate(serve(cook, "Cod", 1, [Sailor { client: anonymous(), id }, ola]), 4)
    cook.send(Server.crew.set_aboard(id, true))
    var current = Mailbox.nlis
    for event in history {
      match event {
        :corrected(mailbox) => {
          check_correction(cook, id, current, mailbox)
          current = mailbox
        }
        :invited_again => cook.send(Server.people.invite("Nils", email_of(current.name), :crew, :a))
        :link_asked_for => anonymous().send(Server.reset.send_link(email_of(current.name)))
        :disabled_and_enabled => for is_disabled in [true, false] {
          cook.send(Server.people.set_disabled(id, is_disabled))
        }
        :expired => wait(8 * 24h)
        :restarted => {
          kill()
          start([])
        }
      }

      wait(11m)  // so that any mail has gone, and another can be asked for
    }

    earlier_codes = codes_since(since)
    check_correction(cook, id, current, last)
    for code in earlier_codes { expect not accepts(code) }
    expect accepts(mailed_code(last.name, since))
    expect signed_in(last.name).send(Server.account.my_name()) == "Nils"
    for freed in Mailbox.all.filter(it => it != last) {
      cook.send(Server.people.invite("Another {freed.name}", email_of(freed.name), :crew, :b))
      expect id_of(cook, freed.name) != id
    }
  })
}

test "whoever may withdraw an invitation may correct it" {
  (staff_role, role) = (each(Role.cook, :admin), each(Role.all))
  play(() => {
    (staff, _) = people.invited("Kari", staff_role)
    (id, _) = mistype_nils(signed_in("admin"), role: role)
    if staff_role is :admin or role is :crew {
      check_correction(staff, id, :nlis, :nils)
      staff.send(Server.people.withdraw(id))
    } else {
      expect staff.open_tab("/people").is_disabled("Manage nlis@example.com")
      expect staff.send(Server.people.withdraw(id)) fails e and e.kind is :forbidden
    }
  })
}
