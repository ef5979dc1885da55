// How many portions of each dish the plan calls for.
import fields
import time
import extra/text_order
import server/backend { Now, User }
import ./access
import ./runs { Run }
import ./schedule
import ./ship_time
import ./state { State }

pub data Order { key id: Text, dish: Text, is_retired: Bool, portions: Int }

pub Order is fields.Fields

// `orders` has the run's planned dishes, by name. `without_dish` has the days that they don't
// cover, on which someone still needs a dinner.
pub data Stores { orders: List<Order>, without_dish: List<time.Date> }

export query list(_user: User, db: State, now: Now, run: Run) -> Stores {
  today = ship_time.today(now).day_number()
  var portions = Map<Text, Int>(), without_dish = List<time.Date>()
  for day in schedule.days_in_plan(run, today) {
    people = schedule.expected_on(db, today, day)
    if schedule.dish_on(db, today, day) is some(dish_id) {
      portions.get_or_insert(dish_id, 0) += people.size
    } else if not people.is_empty() and not schedule.is_served(db, today, day) {
      without_dish.push(time.Date.from_day_number(day))
    }
  }

  orders = portions.map((id, count) => {
    dish = access.dish(db, id)
    Order { id, dish: dish.name, is_retired: dish.is_retired, portions: count }
  })

  Stores { orders: orders.sorted_by(order => text_order.sort_key(order.dish)), without_dish }
}

// The days that a run may have.
export query span(_user: User, now: Now) -> Run { schedule.whole_plan(ship_time.today(now)) }
