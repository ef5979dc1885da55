// What to buy for a run of days.
import locale
import time
import extra/data_table { Query }
import ../../src/runs { Run }
import ../../src/stores { Order }
import ./layout { Shell }
import ./run_fields { fortnight_from, RunPicker }

view StoresScreen(
  edit first: time.Date? = none,
  edit last: time.Date? = none,
) at "/plan/stores" in Shell {
  live span = await Server.stores.span()
  live usual = fortnight_from(@span.first)
  live run = Run { first: @first else @usual.first, last: @last else @usual.last }
  live needed = Server.stores.list(@run)

  <title>"Stores"</title>
  <header>
    <hgroup>
      <h1>"Stores"</h1><p>"A portion for each person expected, on each of a dish's days."</p>
    </hgroup>
    <a class="button" href="/plan">"Back to the plan"</a>
  </header>
  <RunPicker run={@run} within={@span} on.first={@first = value} on.last={@last = value}/>
  if @needed.failure is some(error) {
    <p class="alert danger" role="alert">{error.message}</p>
  } else {
    if @needed is some(known) { <WithoutDish dates={known.without_dish}/> }
    <Orders orders={@needed?.orders}/>
  }
}

view WithoutDish(dates: List<time.Date>) {
  live named = locale.list(dates.map(date => locale.date(date, :month_and_day)))
  live those = if dates.size == 1 { "that day" } else { "those {dates.size} days" }

  if not dates.is_empty() {
    <p class="alert warning" role="status">
      "No dish is planned for {@named}, so these stores don't cover {@those}."
    </p>
  }
}

view Orders(orders: List<Order>?) {
  live columns = [
    data_table.column("dish", "Dish", sortable: false, cell_class: "wrap"),
    data_table.column("portions", "Portions", sortable: false),
  ]

  // There's a dish a day at most, so they all fit on one page.
  live table = data_table.table(orders, order => order.id, @columns, Query { page_size: 28 })

  <data_table.Table
    table={@table}
    label="Stores"
    class="stores"
    cards={false}
    empty="No dish is planned for these days."
  >
    view cell(order, field) {
      match field {
        "dish" => if order.is_retired { "{order.dish} (retired)" } else { "{order.dish}" }
        else => "{order.portions}"
      }
    }
  </data_table.Table>
}
