// The spell that the plan's scenes start from. Day 0 is today, Monday 2027-03-01.
import calls { Edit, Seen }
import time
import server/scenarios { TestClient }
import ./crew
import ./dinners
import ./dishes
import ./ferry { days_ago, feed, hire_cook, hire_shifts, Sailor }
import ./filling { Filled }
import ./logbook
import ./plan { PlanDay }
import ./runs { Run }

// Shift A is Liv, Ola and Per, and shift B is Eva, Jon and Siv.
pub data Spell { cook: TestClient, a: List<Sailor>, b: List<Sailor> }

// Shift A is aboard, and is expected on days 1 to 13. Shift B has eaten nothing.
pub fn Spell.new() -> Spell {
  (cook, (a, b)) = (hire_cook(), hire_shifts())
  feed(cook, "Soup", 28, a, [])
  feed(cook, "Soup", 8, a, [5, 5, 5])
  feed(cook, "Soup", 5, a, [3, 3, 3])    // 5.0, and a rest of 12 days
  feed(cook, "Cod", 60, a, [4, 4, 5])    // 4.3, still learning
  feed(cook, "Komle", 50, a, [4, 4, 4])  // 4.0, still learning
  feed(cook, "Tacos", 41, a, [4, 4, 4])
  feed(cook, "Tacos", 40, a, [4, 4, 4])     // 4.0, fine after 1 day
  feed(cook, "Lutefisk", 45, a, [2, 2, 2])  // 2.0, still learning
  cook.send(Server.crew.change_shift(:a))
  spell = Spell { cook, a, b }
  spell.list(1, 13, spell.a)
  spell
}

pub fn day(ahead: Int) -> time.Date { days_ago(-ahead) }
pub fn run(first: Int, last: Int) -> Run { Run { first: day(first), last: day(last) } }

pub fn Spell.list(self, first: Int, last: Int, people: [Sailor]) {
  @cook.send(Server.plan.set_expected(people.map(it => copy it.id), run(first, last)))
}

// Shift B takes over on day 2, when Ola is still there. Nobody is expected on day 6.
pub fn Spell.change_over(self) {
  @list(2, 2, @b + [@a[1]])
  @list(3, 5, @b)
  @list(6, 6, [])
}

pub fn Spell.fill(self, first: Int, last: Int) -> Filled {
  @cook.send(Server.plan.fill(run(first, last)))
}

pub fn Spell.days(self) -> List<PlanDay> { @cook.send(Server.plan.days()) }

// The names on each day's list.
pub fn Spell.lists(self) -> List<Text> {
  @days().map(it => it.expected.map(guest => copy guest.name).join(" "))
}

pub fn Spell.id_of(self, dish: Str) -> Text {
  @cook.send(Server.plan.menu()).first_where(it => it.name == dish)?.id else panic("no such dish")
}

// Plans a dish for a day that has none.
pub fn Spell.plan(self, ahead: Int, dish: Str) {
  _ = @cook.send(Server.plan.set_dish(day(ahead), Edit<Text?>.of(none, @id_of(dish))))
}

pub fn Spell.retire(self, dish: Str) { @cook.send(Server.dishes.set_retired(@id_of(dish), true)) }

pub fn Spell.delete(self, dinner_id: Str) {
  deletion = @cook.send(Server.logbook.entry(dinner_id)).deletion else never
  @cook.send(Server.dinners.delete(Seen.of(deletion)))
}

// Each planned dish after its day, as in "0 Cod, 2 Komle".
pub fn Spell.dishes(self) -> Text {
  @days()
    .filter_map(it => "{time.days_between(day(0), it.date)} {try it.planned?.dish.name}")
    .join(", ")
}

// Each warning after its day, as in "6: Liv Ola until 7".
pub fn Spell.warnings(self) -> List<Text> {
  @days().filter_map(it => {
    warning = try it.planned?.warning
    names = warning.people.map(guest => copy guest.name).join(" ")
    "{time.days_between(day(0), it.date)}: {names} until {time.days_between(day(0), warning.until)}"
  })
}
