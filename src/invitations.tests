// Correcting the address of someone who has been invited, and inviting others there. In most of
// these scenes, Nils is first invited at nlis@example.com by mistake.
import calls { Edit }
import tasks
import test_tabs { BrowserTab, css }
import server/scenarios {
  anonymous, becomes_true, Checkpoint, checkpoint, kill, set_peer, start, stored_rows, TestClient,
  wait,
}
import ../share/shifts { Shift }
import ./account
import ./crew
import ./ferry {
  email_of, feed, hire, hire_cook, hire_shifts, id_of, invite, mailed_code, Sailor, serve,
  signed_in,
}
import ./logbook
import ./main { play }
import ./people { Person }
import ./ratings
import ./reset
import ./roles { Role }
import ./tonight

with scenarios, test_tabs

fn open_form(staff: TestClient, email: Str) -> BrowserTab {
  tab = staff.open_tab("/people")
  tab.click("Manage {email}")
  tab.click("Correct address")
  tab
}

fn save_form(tab: BrowserTab, email: Str) {
  tab.type("Email", email)
  tab.click("Send a new link")
}

// Uses the link, and says whether it worked.
fn accepts(code: Str) -> Bool {
  anonymous().send(Server.reset.set_password(code, "a-password")) catch e {
    expect e.code == "bad-link"
    return false
  }

  true
}

test "Nils keeps his shift, his tick and his dinner when his address is corrected" {
  play(() => {
    (cook, (a, b)) = (hire_cook(), hire_shifts())
    feed(cook, "Cod", 60, a + b, [5, 5, 5, 5, 5, 5])
    nils = invite(cook, "Nils", mailbox: "nlis")
    cook.send(Server.crew.set_aboard(nils.id, true))
    cod = serve(cook, "Cod", 1, [nils])

    (tab, since) = (open_form(cook, "nlis@example.com"), checkpoint())
    save_form(tab, "nils@example.com")
    expect tab.is_visible("A new link is on its way.") and tab.count(css("dialog")) == 0
    expect tab.is_visible("nils@example.com") and not tab.is_visible("nlis@example.com")
    expect tab.value("Nils's shift") == "a"
    expect not accepts(nils.code) and accepts(mailed_code("nils", since))
    tab.click("Tonight")
    expect tab.is_checked("Nils") and tab.is_visible("1 of 9")

    judged = cook.send(Server.tonight.outlook()).candidates[0]
    expect judged.verdict is :just_had and judged.appetites.map(it => it.days_to_wait) == [6]
    Sailor { ..nils, client: signed_in("nils") }.rate(cod, 4)

    newcomer = hire("Nlis", :relief)
    expect newcomer.id != nils.id and newcomer.client.send(Server.ratings.waiting()).is_empty()
    cook.send(Server.crew.set_aboard(newcomer.id, true))
    appetites = cook.send(Server.tonight.outlook()).candidates[0].appetites
    expect appetites.map(it => (copy it.name, it.days_since)) == [("Nils", some(1)), ("Nlis", none)]
  })
}

type Mailbox = nlis | nils | niels

type Event =
  | corrected(Mailbox)
  | invited_again
  | link_asked_for
  | disabled_and_enabled
  | expired
  | restarted

type History = List<Event> where it.size <= 6

fn codes_since(since: Checkpoint) -> List<Text> {
  wait(1m)
  since.outgoing_calls("MAIL").map(mail => Text(mail.body.lines()[0].cut('#').1 else never))
}

fn galley_rows() -> List<scenarios.StoredRow> {
  ["crew", "dishes", "dinners", "ratings"].flat_map(name => stored_rows(name))
}

// Checks that the address changes, and that nothing else about anyone does.
fn check_correction(staff: TestClient, id: Str, from: Mailbox, to: Mailbox) {
  (rows, everyone) = (galley_rows(), staff.send(Server.people.list()))
  (tab, since) = (open_form(staff, email_of(from.name)), checkpoint())
  save_form(tab, email_of(to.name))
  tab.close()
  expect codes_since(since) == [mailed_code(to.name, since)]
  expect galley_rows() == rows
  expect staff.send(Server.people.list()) == everyone.map(it => if it.id == id {
    Person { ..it, email: email_of(to.name) }
  } else {
    copy it
  })
}

test "whatever an invitation has been through, a correction keeps the person and ends every link" (
  history: History,
  last: Mailbox,
) {
  set_time_limit(5m)
  play(() => {
    var cook = hire_cook()
    (ola, since) = (hire("Ola"), checkpoint())
    nils = invite(cook, "Nils", mailbox: "nlis")
    ola.rate(serve(cook, "Cod", 1, [nils, ola]), 4)
    cook.send(Server.crew.set_aboard(nils.id, true))
    var current = Mailbox.nlis
    for event in history {
      match event {
        :corrected(mailbox) => {
          check_correction(cook, nils.id, current, mailbox)
          current = mailbox
        }
        :invited_again => {
          inviting = Server.people.invite("Nils", email_of(current.name), :crew, :a)
          expect cook.send(inviting) fails e and e.message.starts_with("Nils is already invited")
        }
        :link_asked_for => anonymous().send(Server.reset.send_link(email_of(current.name)))
        :disabled_and_enabled => for is_disabled in [true, false] {
          cook.send(Server.people.set_disabled(nils.id, is_disabled))
        }
        :expired => {
          wait(8 * 24h)
          cook = signed_in("Kari")  // A session lasts only 30 days.
        }
        :restarted => {
          kill()
          start([])
        }
      }

      wait(11m)  // so that any mail has gone, and another can be asked for
    }

    earlier_codes = codes_since(since)
    check_correction(cook, nils.id, current, last)
    for code in earlier_codes { expect not accepts(code) }
    expect accepts(mailed_code(last.name, since))
    expect signed_in(last.name).send(Server.account.my_name()) == "Nils"
    for freed in Mailbox.all.filter(it => it != last) {
      cook.send(Server.people.invite("Another {freed.name}", email_of(freed.name), :crew, :b))
      expect id_of(cook, freed.name) != nils.id
    }
  })
}

test "whoever may withdraw an invitation may correct it" {
  (staff_role, role) = (each(Role.cook, :admin), each(Role.all))
  play(() => {
    staff = hire("Kari", :relief, staff_role).client
    nils = invite(signed_in("admin"), "Nils", role: role, mailbox: "nlis")
    if staff_role is :admin or role is :crew {
      check_correction(staff, nils.id, :nlis, :nils)
      staff.send(Server.people.withdraw(nils.id))
    } else {
      expect staff.open_tab("/people").is_disabled("Manage nlis@example.com")
      expect staff.send(Server.people.withdraw(nils.id)) fails e and e.kind is :forbidden
    }
  })
}

// ## Refusals

// Returns the reason. Nothing may be saved or mailed.
fn refusal(client: TestClient, id: Str, email: Str) -> Text {
  admin = signed_in("admin")
  (rows, everyone, since) = (galley_rows(), admin.send(Server.people.list()), checkpoint())
  _ = client.send(Server.people.correct_address(id, Edit.of("nlis@example.com", email))) catch e {
    expect codes_since(since).is_empty()
    expect galley_rows() == rows and admin.send(Server.people.list()) == everyone
    return e.message
  }

  panic("the address was changed to {email}")
}

test "an address that's malformed or someone else's is refused, and the first links still work" {
  play(() => {
    (cook, _, eva, since) = (hire_cook(), hire("Ola"), hire("Eva"), checkpoint())
    cook.send(Server.people.set_disabled(eva.id, true))
    cook.send(Server.people.invite("Liv", "liv@example.com", :crew, :b))
    nils = invite(cook, "Nils", mailbox: "nlis")
    for taken in ["ola", "OLA", "kari", "eva", "liv"] {
      expect refusal(cook, nils.id, "{taken}@example.com").contains("already has an account")
    }

    for malformed in ["nils", "", "nils@", "nils@example.com\r\nBcc: ola@example.com"] {
      expect refusal(cook, nils.id, malformed).contains("isn't a valid")
    }

    tab = open_form(cook, "nlis@example.com")
    save_form(tab, "ola@example.com")
    expect tab.is_visible("That name or email address already has an account.")
    expect accepts(nils.code) and accepts(mailed_code("liv", since))
  })
}

test "the crew can't correct an invitation, and a cook can't correct a cook's or an admin's" {
  role = each(Role.all)
  play(() => {
    (cook, ola) = (hire_cook(), hire("Ola"))
    nils = invite(signed_in("admin"), "Nils", role: role, mailbox: "nlis")
    expect refusal(ola.client, nils.id, "nils@example.com")
      == "You don't have permission to do that."
    if role is not :crew {
      expect refusal(cook, nils.id, "nils@example.com")
        == "Only an admin can correct that invitation."
    }

    expect accepts(nils.code)
  })
}

table Ending | reason: Str {
  accepted   | "They've already accepted, so their address can't be changed."
  withdrawn  | "That invitation has been withdrawn."
  disabled   | "They've been disabled. Enable them first."
}

test "a form that was opened before an invitation ended is refused, and says why" {
  (ending, email) = (each(Ending.all), each("nils@example.com", "nlis@example.com"))
  play(() => {
    (cook, admin) = (hire_cook(), signed_in("admin"))
    nils = invite(cook, "Nils", mailbox: "nlis")
    tab = open_form(cook, "nlis@example.com")
    match ending {
      :accepted => expect accepts(nils.code)
      :withdrawn => admin.send(Server.people.withdraw(nils.id))
      :disabled => admin.send(Server.people.set_disabled(nils.id, true))
    }

    since = checkpoint()
    wait(5s)
    save_form(tab, email)
    expect tab.is_visible(ending.reason) and codes_since(since).is_empty()
    expect refusal(admin, nils.id, email) == ending.reason
    if ending is :accepted {
      expect signed_in("nlis").send(Server.account.my_name()) == "Nils"
    }
  })
}

// ## Races and faults

test "if Nils accepts while the cook corrects his address, just one of the two succeeds" {
  play(() => {
    cook = hire_cook()
    nils = invite(cook, "Nils", mailbox: "nlis")
    correcting =
      Server.people.correct_address(nils.id, Edit.of("nlis@example.com", "nils@example.com"))
    simulate(only: [], () => {
      replies = tasks.map_index(2, i => if i == 0 {
        anonymous().post_call(Server.reset.set_password(nils.code, "a-password"))
      } else {
        cook.post_call(correcting)
      })

      expect replies.map(reply => reply.status()).sorted() == [200, 400]
      listed = cook.send(Server.people.list()).first_where(it => it.id == nils.id) else never
      expect listed.is_invited == (replies[1].status() == 200)
      expect listed.email == if listed.is_invited { "nils@example.com" } else { "nlis@example.com" }
    })
  })
}

test "a form that's been left open doesn't put back an address that someone else has corrected" {
  play(() => {
    (cook, admin) = (hire_cook(), signed_in("admin"))
    nils = invite(cook, "Nils", mailbox: "nlis")
    tab = open_form(cook, "nlis@example.com")
    check_correction(admin, nils.id, :nlis, :nils)
    expect tab.value("Email") == "nils@example.com"
    expect refusal(cook, nils.id, "nlis@example.com").contains("changed")
  })
}

test "while mail is down, earlier links end at once, and only the last address gets a new one" {
  last = each(Mailbox.nlis, :nils)
  play(() => {
    cook = hire_cook()
    nils = invite(cook, "Nils", mailbox: "nlis")
    set_peer("smtp", :down)
    _ = cook.send(
      Server.people.correct_address(nils.id, Edit.of("nlis@example.com", "nlis@example.com"))
    )
    expect not accepts(nils.code)
    _ = cook.send(
      Server.people.correct_address(nils.id, Edit.of("nlis@example.com", "niels@example.com"))
    )
    wait(1m)
    _ = cook.send(
      Server.people.correct_address(nils.id, Edit.of("niels@example.com", email_of(last.name)))
    )
    since = checkpoint()
    set_peer("smtp", :ok)
    wait(2h)
    expect codes_since(since) == [mailed_code(last.name, since)]
    expect accepts(mailed_code(last.name, since))
  })
}

test "a corrected address can reset a forgotten password" {
  play(() => {
    (cook, since) = (hire_cook(), checkpoint())
    check_correction(cook, invite(cook, "Nils", mailbox: "nlis").id, :nlis, :nils)
    expect accepts(mailed_code("nils", since))
    later = checkpoint()
    anonymous().send(Server.reset.send_link("nils@example.com"))
    expect accepts(mailed_code("nils", later))
  })
}

// ## Inviting at an address that's already invited

// Jon is only invited, but is aboard, and listed at yesterday's cod. Returns him and the cod's id.
fn jon_at_the_cod(cook: TestClient) -> (Sailor, Text) {
  jon = invite(cook, "Jon")
  cook.send(Server.crew.set_aboard(jon.id, true))
  cod = serve(cook, "Cod", 1, [jon])
  (jon, cod)
}

const jon_has_it =
  "Jon is already invited at that address. “Correct address” sends them a new link."

test "nobody is invited at Jon's address, and he keeps all that he had" {
  play(() => {
    (cook, admin) = (hire_cook(), signed_in("admin"))
    (jon, _) = jon_at_the_cod(cook)
    (rows, everyone, since) = (galley_rows(), admin.send(Server.people.list()), checkpoint())
    for (staff, invitation) in [
      (cook, Server.people.invite("Siv", "jon@example.com", :crew, :a)),
      (cook, Server.people.invite("Siv", "JON@example.com", :crew, :a)),
      (cook, Server.people.invite("Jon", "jon@example.com", :crew, :b)),
      (admin, Server.people.invite("Jon", "jon@example.com", :cook, :a)),
    ] {
      expect staff.send(invitation) fails e and e.message == jon_has_it
    }

    tab = cook.open_tab("/people")
    tab.type("Their name", "Siv")
    tab.type("Their email", "jon@example.com")
    tab.click("Invite")
    expect tab.is_visible(jon_has_it) and not tab.is_visible("The invitation is on its way.")

    expect codes_since(since).is_empty()
    expect galley_rows() == rows and admin.send(Server.people.list()) == everyone
    expect accepts(jon.code)
  })
}

test "once Jon's invitation is withdrawn, Siv starts afresh at his address" {
  play(() => {
    cook = hire_cook()
    (jon, cod) = jon_at_the_cod(cook)
    cook.send(Server.people.withdraw(jon.id))
    cook.send(Server.people.invite("Siv", "jon@example.com", :crew, :a))
    siv = cook.send(Server.crew.list()).first_where(it => it.name == "Siv") else never
    expect siv.id != jon.id and not siv.is_aboard and not siv.has_left
    expect cook.send(Server.logbook.entry(cod)).places.map(it => copy it.name) == ["Jon"]
  })
}

test "the refusal says what stands in the way of a new link, and expiry doesn't" {
  (role, is_disabled, ending) = each(
    (Role.crew, false, ""),
    (Role.crew, true, " Enable them first."),
    (Role.cook, false, " Only an admin can do that."),
  )

  play(() => {
    cook = hire_cook()
    (jon, _) = jon_at_the_cod(cook)
    signed_in("admin").send(Server.people.set_role(jon.id, role))
    if is_disabled { cook.send(Server.people.set_disabled(jon.id, true)) }
    wait(8 * 24h)
    expect cook.send(Server.people.invite("Siv", "jon@example.com", :crew, :a)) fails e
      and e.message == "{jon_has_it}{ending}"
  })
}

test "when two cooks invite at one address at once, one is told whose it is" {
  play(() => {
    (cooks, names) = ([hire_cook(), hire_cook("Nils")], ["Jon", "Siv"])
    simulate(only: [], () => {
      replies = tasks.map_index(
        2,
        i => cooks[i].post_call(Server.people.invite(names[i], "jon@example.com", :crew, :a)),
      )

      first = replies.find_where(reply => reply.status() == 200) else never
      expect replies[1 - first].contains("{names[first]} is already invited")
      expect cooks[0].send(Server.people.list()).filter(it => it.is_invited).map(it => copy it.name)
        == [names[first]]
    })
  })
}

test "an invitation whose reply is lost isn't refused as its own repeat" {
  play(() => {
    (tab, since) = (hire_cook().open_tab("/people"), checkpoint())
    tab.type("Their name", "Jon")
    tab.type("Their email", "jon@example.com")
    tab.set_network(:lost_reply(1))
    tab.click("Invite")
    expect becomes_true(45s, () => tab.is_visible("The invitation is on its way."))
    expect codes_since(since).size == 1
  })
}

type Standing = waiting | expired | corrected | accepted | withdrawn

table Typed | email: Str {
  same      | "nlis@example.com"
  capitals  | "NLIS@Example.COM"
  padded    | " nlis@example.com "
  folded    | "nli\u{17f}@example.com"
  other     | "nils@example.com"
}

data Attempt { is_by_admin: Bool, is_same_name: Bool, typed: Typed, role: Role, shift: Shift }
type Attempts = List<Attempt> where 1 <= it.size <= 4

test "whoever is invited, and wherever, everyone who was there before stays as they were" (
  role: Role,
  standing: Standing,
  is_disabled: Bool,
  attempts: Attempts,
) {
  set_time_limit(5m)
  play(() => {
    (cook, admin) = (hire_cook(), signed_in("admin"))
    nils = invite(admin, "Nils", role: role, mailbox: "nlis")
    cook.send(Server.crew.set_aboard(nils.id, true))
    match standing {
      :waiting => {}
      :expired => wait(8 * 24h)
      :corrected => check_correction(admin, nils.id, :nlis, :nils)
      :accepted => expect accepts(nils.code)
      :withdrawn => admin.send(Server.people.withdraw(nils.id))
    }

    if is_disabled and standing is not :withdrawn {
      admin.send(Server.people.set_disabled(nils.id, true))
    }

    for at, attempt in attempts {
      (rows, everyone, since) = (galley_rows(), admin.send(Server.people.list()), checkpoint())
      name: Text = if attempt.is_same_name { "Nils" } else { "Siv {at}" }
      inviting = Server.people.invite(name, attempt.typed.email, attempt.role, attempt.shift)
      reply = (if attempt.is_by_admin { admin } else { cook }).post_call(inviting)
      expect reply.status() < 500
      added = if reply.status() == 200 { 1 } else { 0 }
      (rows_now, everyone_now) = (galley_rows(), admin.send(Server.people.list()))
      expect rows.all(row => rows_now.has(row)) and everyone.all(it => everyone_now.has(it))
      expect everyone_now.size == everyone.size + added and codes_since(since).size == added
    }
  })
}
