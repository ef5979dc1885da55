// What the server saves, and the rules that it follows. Rows are held in memory, and each change is
// synced to a log on disk before the reply is sent.
import time
import unicode
import server/members
import server/private_rows { Private }
import server/saved_state
import server/store
import ../share/scores { Score }
import ../share/shifts { Shift }
import ../share/spelling { look_alike, objection }
import ./roles { Role }
import ./ship_time

// A form shows the message that follows each `where`.
pub type UserName = Text
  where not it.is_blank() and it.char_count() <= 100, "Enter a name of up to 100 characters."

pub type DishName = Text
  where not it.is_blank() and it.char_count() <= 60, "Enter a dish's name of up to 60 characters."

pub type Status = aboard | ashore | left
pub data CrewMember { name: UserName, shift: Shift = :relief, status: Status = :ashore }

// Leaving frees a name for someone else.
fn CrewMember.goes_by(self, name: Str) -> Bool { @status is not :left and look_alike(@name, name) }

// A retired dish keeps its history, but is left out of the advice.
pub data Dish { name: DishName, is_retired: Bool = false }

pub data DishIndexes { name: store.Index<Text> }

pub DishIndexes is store.Indexes<Text, Dish> {
  fn add_keys(edit self, _id: Text, dish: Dish) { @name.add_unique(unicode.name_key(dish.name)) }
}

// The account ids of those who ate a dinner.
pub type Diners = List<Text>
  where not it.is_empty() and Set.of(it).size == it.size, "Tick everyone who ate."

pub data Dinner { date: time.Date, dish_id: Text, diners: Diners }

pub data DinnerIndexes {
  date: store.Index<time.Date>,
  dish_and_date: store.Index<(Text, time.Date)>,
}

pub DinnerIndexes is store.Indexes<Text, Dinner> {
  fn add_keys(edit self, _id: Text, dinner: Dinner) {
    @date.add(dinner.date)
    @dish_and_date.add_unique((dinner.dish_id, dinner.date))
  }
}

pub type Note = Text where it.char_count() <= 300, "Keep the note to 300 characters."
pub data Rating { score: Score, note: Note }

// The plan has today, and this many days after it.
pub const days_ahead = 27

pub type State {
  pub crew: store.Table<Text, CrewMember> = store.Table(),  // by account id
  pub dishes: store.Table<Text, Dish, store.InMemory, DishIndexes> = store.Table(),  // by id
  pub dinners: store.Table<Text, Dinner, store.InMemory, DinnerIndexes> = store.Table(),  // by id

  // By the dinner's id and then the diner's, so there's no room for a second rating.
  pub ratings: store.Table<(Text, Text), Private<Rating>> = store.Table(),

  // The plan, which schedule.stet reads. It may still hold days that have passed.
  pub planned: store.Table<time.DayNumber, Text> = store.Table(),  // each day's dish, as its id
  pub expected: store.Table<(Text, time.DayNumber), ()> = store.Table(),  // by account id and day
}

pub State is store.Tables

// A dish's dinners and their ids, newest first.
pub fn State.dinners_of(self, dish_id: Str) -> List<(Text, Dinner)> {
  claim every (id, dinner) in result {
    identical(@dinners.row(id), some(dinner)) and dinner.dish_id == dish_id
  }

  claim every id: Text {
    if @dinners.row(id) is some(dinner) and dinner.dish_id == dish_id {
      result.map(row => row.0).has(id)
    }
  }

  @dinners.all_by(it => it.dish_and_date).under(dish_id).reversed().to_list()
}

// Whether anyone but `id` goes by this name.
pub fn State.has_namesake(self, id: Str, name: Str) -> Bool {
  claim result == any other: Text {
    other != id and @crew.row(other) is some(member) and member.goes_by(name)
  }

  for (other, member) in @crew.all().to_list() {
    prove identical(@crew.row(other), some(member))
    if other != id and member.goes_by(name) { return true }
  }

  false
}

pub const database = saved_state.Database<State>.new()

// Users sign in with an email address that they've shown is theirs. Their session is in a cookie.
pub const store_options: saved_state.Options = saved_state.Options {
  members: members.Options {
    token_transport: :cookie,
    names: :confirmed_emails,
    // Any admin can demote or disable another, so that one who leaves can be removed.
    top_role: Role.admin.rank(),
  },
}

pub State is saved_state.Stored {
  keeps_members = true
  keeps_jobs = true
  staff_role = Role.cook.rank()  // The lowest rank for an export that takes `Staff`.

  // This runs after every change, whichever mutation or job made it. If a rule is broken, nothing
  // is saved. state.tests breaks each one on purpose. A `proved require` has to be right here, and
  // not in a helper, to be proved of every mutation.
  fn rules(before: State, after: State, edit tx: saved_state.Tx) {
    // A new table won't compile until it's listed here. Give it a rule, or write `name: _`.
    State { crew, dishes, dinners, ratings: _, planned, expected } = after
    is_cook = tx.role >= Role.cook.rank()

    // The crew and the menu
    only_own_row = crew.all_changes(before.crew, (id, _, _) => id == tx.user_id)
    kept_crew =
      tx.keeps_rule("only a cook can rename, move or tick someone else", is_cook or only_own_row)
    proved require kept_crew
    kept_apart =
      tx.keeps_rule("nobody gets a current shipmate's name", crew_are_told_apart(before, after))
    proved require kept_apart
    tx.guard_rule(
      "a new name shows, and doesn't change the text's direction",
      names_are_legible(before, after),
    )
    same_menu = dishes.all_changes(before.dishes, (_, _, _) => false)
    kept_menu = tx.keeps_rule("only a cook can change the menu", is_cook or same_menu)
    proved require kept_menu

    // Dinners
    same_log = dinners.all_changes(before.dinners, (_, _, _) => false)
    kept_log = tx.keeps_rule("only a cook can log, correct or delete a dinner", is_cook or same_log)
    proved require kept_log
    kept_dates =
      tx.keeps_rule("no dinner is in the future", dinners_have_come(before, after, tx.now))
    proved require kept_dates
    kept_known = tx.keeps_rule(
      "a dinner's dish and diners are known",
      dish_and_diners_are_known(before, after),
    )
    proved require kept_known
    kept_names =
      tx.keeps_rule("no dish or person is forgotten", nothing_is_forgotten(before, after))
    proved require kept_names

    // Ratings
    kept_raters = tx.keeps_rule(
      "only someone listed at a dinner can rate it",
      ratings_are_by_diners(before, after, tx.user_id),
    )
    proved require kept_raters
    kept_final = tx.keeps_rule("a rating is final", ratings_are_final(before, after))
    proved require kept_final
    kept_fit = tx.keeps_rule(
      "a rating keeps its dinner, its dish and its diner",
      ratings_still_fit(before, after),
    )
    proved require kept_fit

    // The plan
    same_plan = planned.all_changes(before.planned, (_, _, _) => false)
      and expected.all_changes(before.expected, (_, _, _) => false)
    kept_plan = tx.keeps_rule("only a cook can change the plan", is_cook or same_plan)
    proved require kept_plan
    kept_in_plan = tx.keeps_rule(
      "a dish is planned for today or the next 27 days",
      dishes_are_in_plan(before, after, tx.now),
    )
    proved require kept_in_plan
    kept_on_menu =
      tx.keeps_rule("a dish is planned from the menu", plan_is_from_menu(before, after))
    proved require kept_on_menu
    kept_ahead =
      tx.keeps_rule("a list is for one of the next 27 days", lists_are_ahead(before, after, tx.now))
    proved require kept_ahead
    kept_current =
      tx.keeps_rule("only the current crew are expected", lists_have_no_leavers(before, after))
    proved require kept_current
  }
}

// ## The rules about the crew and the menu

// A cook ticks diners by name, so two of the same name would be given each other's dinners.
fn crew_are_told_apart(before: State, after: State) -> Bool {
  after.crew.all_changes(before.crew, (id, old_member, new_member) => {
    member = new_member else return true
    member.status is :left
      or (old_member is some(was) and was.status is not :left and was.name == member.name)
      or not after.has_namesake(id, member.name)
  })
}

fn names_are_legible(before: State, after: State) -> Bool {
  after.crew.all_new_values(before.crew, it => it.name, name => objection(name) is none)
    and after.dishes.all_new_values(before.dishes, it => it.name, name => objection(name) is none)
}

// ## The rules about dinners

fn dinners_have_come(before: State, after: State, now: Moment) -> Bool {
  after.dinners.all_new_values(before.dinners, it => it.date, date => date <= ship_time.today(now))
}

fn dish_and_diners_are_known(before: State, after: State) -> Bool {
  after.dinners.all_changes(before.dinners, (_, _, new_dinner) => {
    dinner = new_dinner else return true
    after.dishes.has(dinner.dish_id) and dinner.diners.all(diner => after.crew.has(diner))
  })
}

fn nothing_is_forgotten(before: State, after: State) -> Bool {
  after.dishes.all_changes(before.dishes, (_, _, dish) => dish is not none)
    and after.crew.all_changes(before.crew, (_, _, member) => member is not none)
}

// ## The rules about ratings

fn ratings_are_by_diners(before: State, after: State, user_id: Str) -> Bool {
  after.ratings.all_changes(before.ratings, ((dinner_id, diner), _, new_rating) => {
    rating = new_rating else return true
    diner == user_id
      and rating.owner == diner
      and after.dinners.get(dinner_id) is some(dinner)
      and dinner.diners.has(diner)
  })
}

// The only thing that can happen to a rating is to be deleted with its dinner.
fn ratings_are_final(before: State, after: State) -> Bool {
  after.ratings.all_changes(before.ratings, ((dinner_id, _), old_rating, new_rating) => {
    old_rating is none or (new_rating is none and not after.dinners.has(dinner_id))
  })
}

fn ratings_still_fit(before: State, after: State) -> Bool {
  after.dinners.all_changes(before.dinners, (id, old_dinner, new_dinner) => {
    logged = old_dinner else return true
    logged.diners.all(
      diner => not after.ratings.has((id, diner))
        or (new_dinner is some(dinner)
          and dinner.dish_id == logged.dish_id
          and dinner.diners.has(diner))
    )
  })
}

// ## The rules about the plan

fn dishes_are_in_plan(before: State, after: State, now: Moment) -> Bool {
  after.planned.all_changes(before.planned, (day, _, dish_id) => {
    dish_id is none or 0 <= day - ship_time.today(now).day_number() <= days_ahead
  })
}

fn plan_is_from_menu(before: State, after: State) -> Bool {
  after.planned.all_new_values(
    before.planned,
    dish_id => dish_id,
    dish_id => after.dishes.get(dish_id) is some(dish) and not dish.is_retired,
  )
}

fn lists_are_ahead(before: State, after: State, now: Moment) -> Bool {
  after.expected.all_changes(before.expected, ((_, day), _, listed) => {
    listed is none or 1 <= day - ship_time.today(now).day_number() <= days_ahead
  })
}

// No leaver is put on a list, and nobody who leaves stays on one.
fn lists_have_no_leavers(before: State, after: State) -> Bool {
  none_added = after.expected.all_changes(before.expected, ((id, _), _, listed) => {
    listed is none or (after.crew.get(id) is some(member) and member.status is not :left)
  })

  none_added and after.crew.all_changes(before.crew, (id, old_member, new_member) => {
    new_member?.status != :left
      or old_member?.status == :left
      or after.expected.count_under(id) == 0
  })
}
