// Correcting the address of someone who has been invited.
import test_tabs { BrowserTab, css }
import server/scenarios { anonymous, checkpoint, TestClient }
import ./account { email_of, mailed_code, signed_in }
import ./crew
import ./ferry { feed, hire_cook, hire_shifts, Sailor, serve }
import ./main { play }
import ./people { id_of }
import ./ratings
import ./reset
import ./roles { Role }
import ./tonight

with scenarios, test_tabs

// Invites Nils to shift A at nlis@example.com. Returns his id, and the code in his link.
fn mistype_nils(staff: TestClient, role: Role = :crew) -> (Text, Text) {
  since = checkpoint()
  staff.send(Server.people.invite("Nils", "nlis@example.com", role, :a))
  (id_of(staff, "nlis"), mailed_code("nlis", since))
}

fn open_form(staff: TestClient, email: Str) -> BrowserTab {
  tab = staff.open_tab("/people")
  tab.click("Manage {email}")
  tab.click("Correct address")
  tab
}

fn save_form(tab: BrowserTab, email: Str) {
  tab.type("Email", email)
  tab.click("Send a new link")
}

// Uses the link, and says whether it worked.
fn accepts(code: Str) -> Bool {
  anonymous().send(Server.reset.set_password(code, "a-password")) catch e {
    expect e.code == "bad_code"
    return false
  }

  true
}

test "Nils keeps his shift, his tick and his dinner when his address is corrected" {
  play(() => {
    (cook, (a, b)) = (hire_cook(), hire_shifts())
    feed(cook, "Cod", 60, a + b, [5, 5, 5, 5, 5, 5])
    (id, first_code) = mistype_nils(cook)
    cook.send(Server.crew.set_aboard(id, true))
    cod = serve(cook, "Cod", 1, [Sailor { client: anonymous(), id }])

    (tab, since) = (open_form(cook, "nlis@example.com"), checkpoint())
    save_form(tab, "nils@example.com")
    expect tab.is_visible("A new link is on its way.") and tab.count(css("dialog")) == 0
    expect tab.is_visible("nils@example.com") and not tab.is_visible("nlis@example.com")
    expect tab.value("Nils's shift") == "a"
    expect not accepts(first_code) and accepts(mailed_code("nils", since))
    tab.click("Tonight")
    expect tab.is_checked("Nils") and tab.is_visible("1 of 9")

    judged = cook.send(Server.tonight.outlook()).candidates[0]
    expect judged.verdict is :just_had and judged.appetites.map(it => it.days_to_wait) == [6]
    Sailor { client: signed_in("nils"), id }.rate(cod, 4)

    (newcomer, newcomer_id) = people.invited("Nlis")
    expect newcomer_id != id and newcomer.send(Server.ratings.waiting()).is_empty()
    cook.send(Server.crew.set_aboard(newcomer_id, true))
    appetites = cook.send(Server.tonight.outlook()).candidates[0].appetites
    expect appetites.map(it => (copy it.name, it.days_since)) == [("Nils", some(1)), ("Nlis", none)]
  })
}
