// How many portions of each dish the plan calls for.
import fields
import extra/text_order
import server/backend { Now, User }
import ./access
import ./plan { Run }
import ./schedule
import ./ship_time
import ./state { State }

pub data Order { key id: Text, dish: Text, is_retired: Bool, portions: Int }

pub Order is fields.Fields

// The dishes that are planned in this run, by name.
export query list(_user: User, db: State, now: Now, run: Run) -> List<Order> {
  today = ship_time.today(now).day_number()
  var portions = Map<Text, Int>()
  for day in run.days(today) {
    dish_id = schedule.dish_on(db, today, day) else continue
    portions.get_or_insert(dish_id, 0) += schedule.expected_on(db, today, day).size
  }

  orders = portions.map((id, count) => {
    dish = access.dish(db, id)
    Order { id, dish: dish.name, is_retired: dish.is_retired, portions: count }
  })

  orders.sorted_by(order => text_order.sort_key(order.dish))
}

// The days that a run may have.
export query span(_user: User, now: Now) -> Run { schedule.whole_plan(ship_time.today(now)) }
