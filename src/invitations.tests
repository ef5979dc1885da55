// Correcting the address of someone who has been invited, and inviting others there.
import calls { Edit }
import tasks
import test_tabs { BrowserTab, css }
import server/scenarios {
  anonymous, becomes_true, Checkpoint, checkpoint, kill, set_peer, start, stored_rows, TestClient,
  wait,
}
import ../share/shifts { Shift }
import ./account { email_of, mailed_code, signed_in }
import ./crew
import ./ferry { feed, hire, hire_cook, hire_shifts, Sailor, serve }
import ./logbook
import ./main { play }
import ./people { id_of, Person }
import ./ratings
import ./reset
import ./roles { Role }
import ./tonight

with scenarios, test_tabs

// Invites Nils to shift A at nlis@example.com. Returns his id, and the code in his link.
fn mistype_nils(staff: TestClient, role: Role = :crew) -> (Text, Text) {
  since = checkpoint()
  staff.send(Server.people.invite("Nils", "nlis@example.com", role, :a))
  (id_of(staff, "nlis"), mailed_code("nlis", since))
}

fn open_form(staff: TestClient, email: Str) -> BrowserTab {
  tab = staff.open_tab("/people")
  tab.click("Manage {email}")
  tab.click("Correct address")
  tab
}

fn save_form(tab: BrowserTab, email: Str) {
  tab.type("Email", email)
  tab.click("Send a new link")
}

// Uses the link, and says whether it worked.
fn accepts(code: Str) -> Bool {
  anonymous().send(Server.reset.set_password(code, "a-password")) catch e {
    expect e.code == "bad-link"
    return false
  }

  true
}

test "Nils keeps his shift, his tick and his dinner when his address is corrected" {
  play(() => {
    (cook, (a, b)) = (hire_cook(), hire_shifts())
    feed(cook, "Cod", 60, a + b, [5, 5, 5, 5, 5, 5])
    (id, first_code) = mistype_nils(cook)
    cook.send(Server.crew.set_aboard(id, true))
    cod = serve(cook, "Cod", 1, [Sailor { client: anonymous(), id }])

    (tab, since) = (open_form(cook, "nlis@example.com"), checkpoint())
    save_form(tab, "nils@example.com")
    expect tab.is_visible("A new link is on its way.") and tab.count(css("dialog")) == 0
    expect tab.is_visible("nils@example.com") and not tab.is_visible("nlis@example.com")
    expect tab.value("Nils's shift") == "a"
    expect not accepts(first_code) and accepts(mailed_code("nils", since))
    tab.click("Tonight")
    expect tab.is_checked("Nils") and tab.is_visible("1 of 9")

    judged = cook.send(Server.tonight.outlook()).candidates[0]
    expect judged.verdict is :just_had and judged.appetites.map(it => it.days_to_wait) == [6]
    Sailor { client: signed_in("nils"), id }.rate(cod, 4)

    (newcomer, newcomer_id) = people.invited("Nlis")
    expect newcomer_id != id and newcomer.send(Server.ratings.waiting()).is_empty()
    cook.send(Server.crew.set_aboard(newcomer_id, true))
    appetites = cook.send(Server.tonight.outlook()).candidates[0].appetites
    expect appetites.map(it => (copy it.name, it.days_since)) == [("Nils", some(1)), ("Nlis", none)]
  })
}

type Mailbox = nlis | nils | niels

type Event =
  | corrected(Mailbox)
  | invited_again
  | link_asked_for
  | disabled_and_enabled
  | expired
  | restarted

type History = List<Event> where it.size <= 6

fn codes_since(since: Checkpoint) -> List<Text> {
  wait(1m)
  since.outgoing_calls("MAIL").map(mail => Text(mail.body.lines()[0].cut('#').1 else never))
}

fn galley_rows() -> List<scenarios.StoredRow> {
  ["crew", "dishes", "dinners", "ratings"].flat_map(name => stored_rows(name))
}

// Checks that the address changes, and that nothing else about anyone does.
fn check_correction(staff: TestClient, id: Str, from: Mailbox, to: Mailbox) {
  (rows, everyone) = (galley_rows(), staff.send(Server.people.list()))
  (tab, since) = (open_form(staff, email_of(from.name)), checkpoint())
  save_form(tab, email_of(to.name))
  tab.close()
  expect codes_since(since) == [mailed_code(to.name, since)]
  expect galley_rows() == rows
  expect staff.send(Server.people.list()) == everyone.map(it => if it.id == id {
    Person { ..it, email: email_of(to.name) }
  } else {
    copy it
  })
}

test "whatever an invitation has been through, a correction keeps the person and ends every link" (
  history: History,
  last: Mailbox,
) {
  set_time_limit(5m)
  play(() => {
    var cook = hire_cook()
    (ola, since) = (hire("Ola"), checkpoint())
    (id, _) = mistype_nils(cook)
    ola.rate(serve(cook, "Cod", 1, [Sailor { client: anonymous(), id }, ola]), 4)
    cook.send(Server.crew.set_aboard(id, true))
    var current = Mailbox.nlis
    for event in history {
      match event {
        :corrected(mailbox) => {
          check_correction(cook, id, current, mailbox)
          current = mailbox
        }
        :invited_again => {
          inviting = Server.people.invite("Nils", email_of(current.name), :crew, :a)
          expect cook.send(inviting) fails e and e.message.starts_with("Nils is already invited")
        }
        :link_asked_for => anonymous().send(Server.reset.send_link(email_of(current.name)))
        :disabled_and_enabled => for is_disabled in [true, false] {
          cook.send(Server.people.set_disabled(id, is_disabled))
        }
        :expired => {
          wait(8 * 24h)
          cook = signed_in("Kari")  // A session lasts only 30 days.
        }
        :restarted => {
          kill()
          start([])
        }
      }

      wait(11m)  // so that any mail has gone, and another can be asked for
    }

    earlier_codes = codes_since(since)
    check_correction(cook, id, current, last)
    for code in earlier_codes { expect not accepts(code) }
    expect accepts(mailed_code(last.name, since))
    expect signed_in(last.name).send(Server.account.my_name()) == "Nils"
    for freed in Mailbox.all.filter(it => it != last) {
      cook.send(Server.people.invite("Another {freed.name}", email_of(freed.name), :crew, :b))
      expect id_of(cook, freed.name) != id
    }
  })
}

test "whoever may withdraw an invitation may correct it" {
  (staff_role, role) = (each(Role.cook, :admin), each(Role.all))
  play(() => {
    (staff, _) = people.invited("Kari", staff_role)
    (id, _) = mistype_nils(signed_in("admin"), role: role)
    if staff_role is :admin or role is :crew {
      check_correction(staff, id, :nlis, :nils)
      staff.send(Server.people.withdraw(id))
    } else {
      expect staff.open_tab("/people").is_disabled("Manage nlis@example.com")
      expect staff.send(Server.people.withdraw(id)) fails e and e.kind is :forbidden
    }
  })
}

// ## Refusals

// Returns the reason. Nothing may be saved or mailed.
fn refusal(client: TestClient, id: Str, email: Str) -> Text {
  admin = signed_in("admin")
  (rows, everyone, since) = (galley_rows(), admin.send(Server.people.list()), checkpoint())
  _ = client.send(Server.people.correct_address(id, Edit.of("nlis@example.com", email))) catch e {
    expect codes_since(since).is_empty()
    expect galley_rows() == rows and admin.send(Server.people.list()) == everyone
    return e.message
  }

  panic("the address was changed to {email}")
}

test "an address that's malformed or someone else's is refused, and the first links still work" {
  play(() => {
    (cook, _, eva, since) = (hire_cook(), hire("Ola"), hire("Eva"), checkpoint())
    cook.send(Server.people.set_disabled(eva.id, true))
    cook.send(Server.people.invite("Liv", "liv@example.com", :crew, :b))
    (id, code) = mistype_nils(cook)
    for taken in ["ola", "OLA", "kari", "eva", "liv"] {
      expect refusal(cook, id, "{taken}@example.com").contains("already has an account")
    }

    for malformed in ["nils", "", "nils@", "nils@example.com\r\nBcc: ola@example.com"] {
      expect refusal(cook, id, malformed).contains("isn't a valid")
    }

    tab = open_form(cook, "nlis@example.com")
    save_form(tab, "ola@example.com")
    expect tab.is_visible("That name or email address already has an account.")
    expect accepts(code) and accepts(mailed_code("liv", since))
  })
}

test "the crew can't correct an invitation, and a cook can't correct a cook's or an admin's" {
  role = each(Role.all)
  play(() => {
    (cook, ola) = (hire_cook(), hire("Ola"))
    (id, code) = mistype_nils(signed_in("admin"), role: role)
    expect refusal(ola.client, id, "nils@example.com") == "You don't have permission to do that."
    if role is not :crew {
      expect refusal(cook, id, "nils@example.com") == "Only an admin can correct that invitation."
    }

    expect accepts(code)
  })
}

table Ending | reason: Str {
  accepted   | "They've already accepted, so their address can't be changed."
  withdrawn  | "That invitation has been withdrawn."
  disabled   | "They've been disabled. Enable them first."
}

test "a form that was opened before an invitation ended is refused, and says why" {
  (ending, email) = (each(Ending.all), each("nils@example.com", "nlis@example.com"))
  play(() => {
    (cook, admin) = (hire_cook(), signed_in("admin"))
    (id, code) = mistype_nils(cook)
    tab = open_form(cook, "nlis@example.com")
    match ending {
      :accepted => expect accepts(code)
      :withdrawn => admin.send(Server.people.withdraw(id))
      :disabled => admin.send(Server.people.set_disabled(id, true))
    }

    since = checkpoint()
    wait(5s)
    save_form(tab, email)
    expect tab.is_visible(ending.reason) and codes_since(since).is_empty()
    expect refusal(admin, id, email) == ending.reason
    if ending is :accepted {
      expect signed_in("nlis").send(Server.account.my_name()) == "Nils"
    }
  })
}

// ## Races and faults

test "if Nils accepts while the cook corrects his address, just one of the two succeeds" {
  play(() => {
    cook = hire_cook()
    (id, code) = mistype_nils(cook)
    correcting = Server.people.correct_address(id, Edit.of("nlis@example.com", "nils@example.com"))
    simulate(only: [], () => {
      replies = tasks.map_index(2, i => if i == 0 {
        anonymous().post_call(Server.reset.set_password(code, "a-password"))
      } else {
        cook.post_call(correcting)
      })

      expect replies.map(reply => reply.status()).sorted() == [200, 400]
      nils = cook.send(Server.people.list()).first_where(it => it.id == id) else never
      expect nils.is_invited == (replies[1].status() == 200)
      expect nils.email == if nils.is_invited { "nils@example.com" } else { "nlis@example.com" }
    })
  })
}

test "a form that's been left open doesn't put back an address that someone else has corrected" {
  play(() => {
    (cook, admin) = (hire_cook(), signed_in("admin"))
    (id, _) = mistype_nils(cook)
    tab = open_form(cook, "nlis@example.com")
    check_correction(admin, id, :nlis, :nils)
    expect tab.value("Email") == "nils@example.com"
    expect refusal(cook, id, "nlis@example.com").contains("changed")
  })
}

test "while mail is down, earlier links end at once, and only the last address gets a new one" {
  last = each(Mailbox.nlis, :nils)
  play(() => {
    cook = hire_cook()
    (id, code) = mistype_nils(cook)
    set_peer("smtp", :down)
    _ = cook.send(
      Server.people.correct_address(id, Edit.of("nlis@example.com", "nlis@example.com"))
    )
    expect not accepts(code)
    _ = cook.send(
      Server.people.correct_address(id, Edit.of("nlis@example.com", "niels@example.com"))
    )
    wait(1m)
    _ = cook.send(
      Server.people.correct_address(id, Edit.of("niels@example.com", email_of(last.name)))
    )
    since = checkpoint()
    set_peer("smtp", :ok)
    wait(2h)
    expect codes_since(since) == [mailed_code(last.name, since)]
    expect accepts(mailed_code(last.name, since))
  })
}

test "a corrected address can reset a forgotten password" {
  play(() => {
    (cook, since) = (hire_cook(), checkpoint())
    check_correction(cook, mistype_nils(cook).0, :nlis, :nils)
    expect accepts(mailed_code("nils", since))
    later = checkpoint()
    anonymous().send(Server.reset.send_link("nils@example.com"))
    expect accepts(mailed_code("nils", later))
  })
}

// ## Inviting at an address that's already invited

// Jon is invited to shift A, aboard, and listed at yesterday's cod.
data Invitee { cook: TestClient, id: Text, code: Text, cod: Text }

fn invite_jon() -> Invitee {
  (cook, since) = (hire_cook(), checkpoint())
  cook.send(Server.people.invite("Jon", "jon@example.com", :crew, :a))
  (id, code) = (id_of(cook, "jon"), mailed_code("jon", since))
  cook.send(Server.crew.set_aboard(id, true))
  Invitee { cod: serve(cook, "Cod", 1, [Sailor { client: anonymous(), id }]), cook, id, code }
}

const jon_has_it =
  "Jon is already invited at that address. “Correct address” sends them a new link."

test "nobody is invited at Jon's address, and he keeps all that he had" {
  play(() => {
    (jon, admin) = (invite_jon(), signed_in("admin"))
    (rows, everyone, since) = (galley_rows(), admin.send(Server.people.list()), checkpoint())
    for (staff, invitation) in [
      (jon.cook, Server.people.invite("Siv", "jon@example.com", :crew, :a)),
      (jon.cook, Server.people.invite("Siv", "JON@example.com", :crew, :a)),
      (jon.cook, Server.people.invite("Jon", "jon@example.com", :crew, :b)),
      (admin, Server.people.invite("Jon", "jon@example.com", :cook, :a)),
    ] {
      expect staff.send(invitation) fails e and e.message == jon_has_it
    }

    tab = jon.cook.open_tab("/people")
    tab.type("Their name", "Siv")
    tab.type("Their email", "jon@example.com")
    tab.click("Invite")
    expect tab.is_visible(jon_has_it) and not tab.is_visible("The invitation is on its way.")

    expect codes_since(since).is_empty()
    expect galley_rows() == rows and admin.send(Server.people.list()) == everyone
    expect accepts(jon.code)
  })
}

test "once Jon's invitation is withdrawn, Siv starts afresh at his address" {
  play(() => {
    Invitee { cook, id, cod, .. } = invite_jon()
    cook.send(Server.people.withdraw(id))
    cook.send(Server.people.invite("Siv", "jon@example.com", :crew, :a))
    siv = cook.send(Server.crew.list()).first_where(it => it.name == "Siv") else never
    expect siv.id != id and not siv.is_aboard and not siv.has_left
    expect cook.send(Server.logbook.entry(cod)).places.map(it => copy it.name) == ["Jon"]
  })
}

test "the refusal says what stands in the way of a new link, and expiry doesn't" {
  (role, is_disabled, ending) = each(
    (Role.crew, false, ""),
    (Role.crew, true, " Enable them first."),
    (Role.cook, false, " Only an admin can do that."),
  )

  play(() => {
    Invitee { cook, id, .. } = invite_jon()
    signed_in("admin").send(Server.people.set_role(id, role))
    if is_disabled { cook.send(Server.people.set_disabled(id, true)) }
    wait(8 * 24h)
    expect cook.send(Server.people.invite("Siv", "jon@example.com", :crew, :a)) fails e
      and e.message == "{jon_has_it}{ending}"
  })
}

test "when two cooks invite at one address at once, one is told whose it is" {
  play(() => {
    (cooks, names) = ([hire_cook(), hire_cook("Nils")], ["Jon", "Siv"])
    simulate(only: [], () => {
      replies = tasks.map_index(
        2,
        i => cooks[i].post_call(Server.people.invite(names[i], "jon@example.com", :crew, :a)),
      )

      first = replies.find_where(reply => reply.status() == 200) else never
      expect replies[1 - first].contains("{names[first]} is already invited")
      expect cooks[0].send(Server.people.list()).filter(it => it.is_invited).map(it => copy it.name)
        == [names[first]]
    })
  })
}

test "an invitation whose reply is lost isn't refused as its own repeat" {
  play(() => {
    (tab, since) = (hire_cook().open_tab("/people"), checkpoint())
    tab.type("Their name", "Jon")
    tab.type("Their email", "jon@example.com")
    tab.set_network(:lost_reply(1))
    tab.click("Invite")
    expect becomes_true(45s, () => tab.is_visible("The invitation is on its way."))
    expect codes_since(since).size == 1
  })
}

type Standing = waiting | expired | corrected | accepted | withdrawn

table Typed | email: Str {
  same      | "nlis@example.com"
  capitals  | "NLIS@Example.COM"
  padded    | " nlis@example.com "
  folded    | "nli\u{17f}@example.com"
  other     | "nils@example.com"
}

data Attempt { is_by_admin: Bool, is_same_name: Bool, typed: Typed, role: Role, shift: Shift }
type Attempts = List<Attempt> where 1 <= it.size <= 4

test "whoever is invited, and wherever, everyone who was there before stays as they were" (
  role: Role,
  standing: Standing,
  is_disabled: Bool,
  attempts: Attempts,
) {
  set_time_limit(5m)
  play(() => {
    (cook, admin) = (hire_cook(), signed_in("admin"))
    (id, code) = mistype_nils(admin, role: role)
    cook.send(Server.crew.set_aboard(id, true))
    match standing {
      :waiting => {}
      :expired => wait(8 * 24h)
      :corrected => check_correction(admin, id, :nlis, :nils)
      :accepted => expect accepts(code)
      :withdrawn => admin.send(Server.people.withdraw(id))
    }

    if is_disabled and standing is not :withdrawn {
      admin.send(Server.people.set_disabled(id, true))
    }

    for at, attempt in attempts {
      (rows, everyone, since) = (galley_rows(), admin.send(Server.people.list()), checkpoint())
      name: Text = if attempt.is_same_name { "Nils" } else { "Siv {at}" }
      inviting = Server.people.invite(name, attempt.typed.email, attempt.role, attempt.shift)
      reply = (if attempt.is_by_admin { admin } else { cook }).post_call(inviting)
      expect reply.status() < 500
      added = if reply.status() == 200 { 1 } else { 0 }
      (rows_now, everyone_now) = (galley_rows(), admin.send(Server.people.list()))
      expect rows.all(row => rows_now.has(row)) and everyone.all(it => everyone_now.has(it))
      expect everyone_now.size == everyone.size + added and codes_since(since).size == added
    }
  })
}
