// The log of every dinner, newest first.
import icons { Icon }
import extra/data_table { DataTable, Query }
import ../../src/account
import ../../src/crew
import ../../src/logbook { Line }
import ./ashore_form { AshoreDialog }
import ./figures { AverageScore, day_text, Stars }
import ./layout { Shell }

view LogScreen(
  edit search: Text = "",
  edit filter: Text = "",
  edit sort: Text = "",
  edit page: Int = 1,
  edit page_size: Int = 25,
) at "/dinners" in Shell {
  live query = query_of(@search, @filter, @sort, @page, @page_size)

  // This can't use `query`, since it's sent before the screen is drawn.
  live found = await Server.logbook.page(query_of(@search, @filter, @sort, @page, @page_size))
  live is_cook = await Server.account.is_cook()
  live shipmates = await Server.crew.list()

  live columns = [
    data_table.column("dish", "Dish", sortable: false),
    data_table.column("date", "Day"),
    data_table.column("rating_count", "Rated by", sortable: false),
    data_table.column("score", "Average", numeric: true, has_data: false),
    data_table.column("own_score", "Your score", sortable: false),
  ]
  live table = data_table.table(
    @found.rows,
    line => line.id,
    @columns,
    @query,
    default_sort: "-date",
    server_total: @found.total,
    is_loading: @found.query != @query,
    on.query: (@search, @filter, @sort, @page, @page_size) = value.parts(),
  )

  var is_ashore_open = false

  <title>"Dinners"</title>
  <header>
    <hgroup><h1>"Dinners"</h1><p>"What was served, and how it went down."</p></hgroup>
    if @is_cook {
      <button on.click={@is_ashore_open = true}><Icon name={icons.user_minus}/>"Was ashore"</button>
      <a class="button primary" href="/dinners/new"><Icon name={icons.plus}/>"Log a dinner"</a>
    }
  </header>
  <DataTable
    table={@table}
    label="Dinners"
    empty="No dinners have been logged yet."
    cell={LogCell}
  />
  if @is_ashore_open {
    <AshoreDialog shipmates={@shipmates} on.close={@is_ashore_open = false}/>
  }
}

fn query_of(search: Str, filter: Str, sort: Str, page: Int, page_size: Int) -> Query {
  Query { search, filter, sort, page, page_size }
}

view LogCell(line: Line, field: Text) {
  match field {
    "dish" => <a class="row-link" href="/dinners/{line.id}">{line.dish}</a>
    "date" => "{day_text(line.date)}, {line.date.year}"
    "rating_count" => "{line.rating_count} of {line.diner_count}"
    "score" => <AverageScore average={line.average}/>
    else => if line.own_score is some(score) {
      <Stars text="{score}"/>
    } else if line.may_rate {
      <span class="badge primary">"To rate"</span>
    } else {
      <span class="muted">"Didn't eat"</span>
    }
  }
}
