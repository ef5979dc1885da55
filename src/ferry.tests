// The people and dinners in the scenes. A scene starts on Monday 2027-03-01, at 10:00 in Norway.
//
// `Server.FILE.NAME(…)` makes the call that the page would. A client's `send` sends it and returns
// the result, or fails as it would on the page. `post_call` returns the whole reply.
import calls { ExportCall, Seen }
import test_tabs { BrowserTab, css }
import time
import server/scenarios {
  anonymous, as_user, becomes_true, Checkpoint, checkpoint, last_as_reply, TestClient,
}
import ../share/scores { Score }
import ../share/shifts { Shift }
import ./account
import ./dinners
import ./dinners { Details }
import ./logbook
import ./people
import ./ratings
import ./reset
import ./roles { Role }

// ## People

// `code` is from the link in their invitation. Until they accept, their `client` isn't signed in.
pub data Sailor { client: TestClient, id: Text, code: Text = "" }

// Returns someone who hasn't accepted yet. Their mail goes to their name, or else to `mailbox`.
pub fn invite(
  staff: TestClient,
  name: Str,
  shift: Shift = :a,
  role: Role = :crew,
  mailbox: Str? = none,
) -> Sailor {
  (to, since) = (mailbox else name, checkpoint())
  staff.send(Server.people.invite(name, email_of(to), role, shift))
  Sailor { client: anonymous(), id: id_of(staff, to), code: mailed_code(to, since) }
}

// Returns someone who has accepted the admin's invitation, and signed in.
pub fn hire(name: Str, shift: Shift = :a, role: Role = :crew) -> Sailor {
  invitee = invite(signed_in("admin"), name, shift, role)
  anonymous().send(Server.reset.set_password(invitee.code, "a-password"))
  Sailor { ..invitee, client: signed_in(name) }
}

pub fn hire_cook(name: Str = "Kari") -> TestClient { hire(name, :relief, :cook).client }

pub fn hire_shifts() -> (List<Sailor>, List<Sailor>) {
  (
    ["Liv", "Ola", "Per"].map(name => hire(name, :a)),
    ["Eva", "Jon", "Siv"].map(name => hire(name, :b)),
  )
}

// ## Accounts

pub fn email_of(name: Str) -> Text { "{name.lower_ascii()}@example.com" }

pub fn id_of(staff: TestClient, name: Str) -> Text {
  everyone = staff.send(Server.people.list())
  copy (everyone.first_where(it => it.email == email_of(name)) else panic("not listed")).id
}

// Returns the code in the newest mail to them, which starts with a link that ends in it.
pub fn mailed_code(name: Str, since: Checkpoint) -> Text {
  to_them: Text = "MAIL {email_of(name)}"
  expect becomes_true(20s, () => not since.outgoing_calls(to_them).is_empty())
  line = copy last_as_reply(since.outgoing_calls(to_them)).body.lines()[0]
  Text(line.cut('#').1 else never)
}

// The settings in `play` add an admin, who is `signed_in("admin")`.
pub fn signed_in(name: Str) -> TestClient {
  signing_in = Server.account.sign_in(email_of(name), "a-password")
  as_user(name).with_login(anonymous().post_call(signing_in))
}

pub fn sign_in_by_form(tab: BrowserTab, name: Str, password: Str) {
  tab.type("Email", email_of(name))
  tab.type("Password", password)
  tab.click("Sign in")
}

// ## Dinners

pub fn days_ago(days: Int) -> time.Date { time.Date.of(2027, 3, 1)?.plus_days(-days) else never }

pub fn dinner_of(dish: Str, ago: Int, diners: [Sailor]) -> Details {
  Details { date: days_ago(ago), dish, diners: diners.map(diner => copy diner.id) }
}

// Logs a dinner from `ago` days ago, and returns its id.
pub fn serve(cook: TestClient, dish: Str, ago: Int, diners: [Sailor]) -> Text {
  cook.send(Server.dinners.log(dinner_of(dish, ago, diners)))
}

// The call with which the page would rate this dinner.
pub fn Sailor.rating(self, dinner_id: Str, score: Score, note: Str = "") -> ExportCall<()> {
  dish_id = @client.send(Server.logbook.entry(dinner_id)).dish_id
  Server.ratings.rate(dinner_id, Seen.of(dish_id), score, note)
}

pub fn Sailor.rate(self, dinner_id: Str, score: Score, note: Str = "") {
  @client.send(@rating(dinner_id, score, note))
}

// Logs a dinner, and has each diner give it their score.
pub fn feed(cook: TestClient, dish: Str, ago: Int, diners: [Sailor], given: List<Score>) {
  id = serve(cook, dish, ago, diners)
  for i, score in given { diners[i].rate(id, score) }
}

// ## Screens

// Reads back a table that has this many columns.
pub fn rows(tab: BrowserTab, columns: Int) -> List<Text> {
  tab.texts(css("tbody td")).chunks(columns).map(cells => cells.join(" | "))
}
