// The people and dinners in the scenes. A scene starts on Monday 2027-03-01, at 10:00 in Norway.
import calls { ExportCall, Seen }
import test_tabs { BrowserTab, css }
import time
import server/scenarios { TestClient }
import ../share/scores { Score }
import ../share/shifts { Shift }
import ./dinners
import ./dinners { Details }
import ./logbook
import ./people { invited }
import ./ratings

pub data Sailor { client: TestClient, id: Text }

pub fn hire_cook(name: Str = "Kari") -> TestClient { invited(name, :cook).0 }

pub fn hire(name: Str, shift: Shift = :a) -> Sailor {
  (client, id) = invited(name, :crew, shift)
  Sailor { client, id }
}

pub fn days_ago(days: Int) -> time.Date { time.Date.of(2027, 3, 1)?.plus_days(-days) else never }

pub fn dinner_of(dish: Str, ago: Int, diners: [Sailor]) -> Details {
  Details { date: days_ago(ago), dish, diners: diners.map(diner => copy diner.id) }
}

// Logs a dinner from `ago` days ago, and returns its id.
pub fn serve(cook: TestClient, dish: Str, ago: Int, diners: [Sailor]) -> Text {
  cook.send(Server.dinners.log(dinner_of(dish, ago, diners)))
}

// The call with which the page would rate this dinner.
pub fn Sailor.rating(self, dinner_id: Str, score: Score, note: Str = "") -> ExportCall<()> {
  dish_id = @client.send(Server.logbook.entry(dinner_id)).dish_id
  Server.ratings.rate(dinner_id, Seen.of(dish_id), score, note)
}

pub fn Sailor.rate(self, dinner_id: Str, score: Score, note: Str = "") {
  @client.send(@rating(dinner_id, score, note))
}

// Reads back a table that has this many columns.
pub fn rows(tab: BrowserTab, columns: Int) -> List<Text> {
  tab.texts(css("tbody td")).chunks(columns).map(cells => cells.join(" | "))
}

pub fn hire_shifts() -> (List<Sailor>, List<Sailor>) {
  (
    ["Liv", "Ola", "Per"].map(name => hire(name, :a)),
    ["Eva", "Jon", "Siv"].map(name => hire(name, :b)),
  )
}

// Logs a dinner, and has each diner give it their score.
pub fn feed(cook: TestClient, dish: Str, ago: Int, diners: [Sailor], given: List<Score>) {
  id = serve(cook, dish, ago, diners)
  for i, score in given { diners[i].rate(id, score) }
}
