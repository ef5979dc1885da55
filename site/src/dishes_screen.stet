// Every dish that the galley serves.
import fields
import locale
import time
import extra/data_table { DataTable }
import ../../src/account
import ../../src/dishes
import ../../src/reports { Summary }
import ./figures { AverageScore, RestBadge }
import ./layout { Shell }

view DishesScreen() at "/dishes" in Shell {
  live summaries = await Server.reports.list()
  live is_cook = await Server.account.is_cook()

  <title>"Dishes"</title>
  <header>
    <hgroup>
      <h1>"Dishes"</h1><p>"How well each is liked when it's rested, and how long that takes."</p>
    </hgroup>
    if @is_cook { <NewDishForm/> }
  </header>
  <DishTable summaries={@summaries}/>
}

// What the table sorts and searches a dish by.
data DishRow {
  id: Text,
  name: Text,
  liking: Int?,
  rest_days: Int?,
  times_served: Int,
  last_served: time.Date?,
}

DishRow is fields.Fields

fn DishRow.new(dish: Summary) -> DishRow {
  DishRow {
    id: dish.id,
    name: dish.name,
    liking: dish.liking?.tenths,
    rest_days: if dish.rest is :unknown { none } else { dish.rest.days() },
    times_served: dish.times_served,
    last_served: dish.last_served,
  }
}

view DishTable(summaries: List<Summary>) {
  live columns = [
    data_table.column("name", "Dish"),
    data_table.column("liking", "Liked", searchable: false),
    data_table.column("rest_days", "Rest"),
    data_table.column("times_served", "Times served"),
    data_table.column("last_served", "Last served", numeric: true),
  ]
  live rows = summaries.map(dish => DishRow(dish))
  live table = data_table.table(@rows, row => row.id, @columns, default_sort: "-liking")

  <DataTable table={@table} label="Dishes" empty="There are no dishes yet.">
    view cell(row, field) {
      if summaries.first_where(it => it.id == row.id) is some(dish) {
        <DishCell dish={dish} field={field}/>
      }
    }
  </DataTable>
}

view DishCell(dish: Summary, field: Str) {
  match field {
    "name" => {
      <a class="row-link" href="/dishes/{dish.id}">{dish.name}</a>
      if dish.is_retired { <span class="muted">" (retired)"</span> }
    }
    "liking" => <AverageScore average={dish.liking}/>
    "rest_days" => <RestBadge learned={dish.rest}/>
    "times_served" => "{dish.times_served}"
    else => if dish.last_served is some(date) { "{locale.date(date)}" } else { "Never" }
  }
}

view NewDishForm() {
  <form
    class="row"
    on.submit={
      _ = await Server.dishes.add(form)
      form.reset()
    }
  >
    <div>
      <input name="name" aria-label="New dish" placeholder="New dish" required autocomplete="off"/>
    </div>
    <button class="primary">"Add dish"</button>
  </form>
}
