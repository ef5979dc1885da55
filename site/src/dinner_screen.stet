// One dinner: who ate it, how long since each of them had last had it, and how it was rated.
import calls
import locale
import router
import extra/data_table
import widgets/dialog
import ../../src/account
import ../../src/dinners { Deletion }
import ../../src/logbook { Entry, Opinion, Place }
import ../../src/ratings { Unrated }
import ./figures { AverageScore, days, Stars }
import ./layout { Shell }
import ./rating_form { RatingForm }

view DinnerScreen(id: Text) at "/dinners/{id}" in Shell {
  live entry = await Server.logbook.entry(id)
  live is_cook = await Server.account.is_cook()

  <title>{@entry.dish}</title>
  <header>
    <hgroup>
      <h1>{@entry.dish}</h1>
      <p>
        "{locale.date(@entry.date, :full)} · "
        <a href="/dishes/{@entry.dish_id}">"About this dish"</a>
      </p>
    </hgroup>
    if @entry.deletion is some(deletion) { <CookButtons deletion={deletion}/> }
  </header>
  <Figures entry={@entry}/>
  if @entry.may_rate {
    <RatingForm
      dinner={Unrated { id, date: @entry.date, dish_id: @entry.dish_id, dish: @entry.dish }}
    />
  }
  <h2>"At the table"</h2>
  <Places places={@entry.places} is_cook={@is_cook}/>
}

view Figures(entry: Entry) {
  <dl class="stats">
    <div><dt>"Average"</dt><dd><AverageScore average={entry.average}/></dd></div>
    <div><dt>"Rated by"</dt><dd>"{entry.rating_count} of {entry.places.size}"</dd></div>
    if entry.own_rating is some(own) {
      <div>
        <dt>"Your score"</dt>
        <dd><Stars text="{own.score}"/></dd>
        if not own.note.is_blank() { <dd>"“{own.note}”"</dd> }
      </div>
    }
  </dl>
}

view CookButtons(deletion: Deletion) {
  live decision = calls.deciding_on(deletion)

  action delete() {
    skip if running

    lost = deletion.rating_count.with_noun("rating", "ratings")
    detail = if deletion.rating_count == 0 {
      "Nobody has rated it."
    } else {
      "Its {lost} will be deleted too."
    }

    if await dialog.confirm(
      "Delete this dinner?",
      detail: detail,
      accept: "Delete dinner",
      is_destructive: true,
    ) {
      await Server.dinners.delete(@decision.seen)
      router.replace("/dinners")
    }
  }

  <a class="button" href="/dinners/{deletion.id}/correct">"Correct"</a>
  <button class="ghost" on.click={delete()}>"Delete"</button>
}

view Places(places: List<Place>, is_cook: Bool) {
  live columns = [
    data_table.column("name", "Diner"),
    data_table.column("gap", "Since they last had it"),
    data_table.column(
      "opinion",
      "Rating",
      hidden: not is_cook,
      cell_class: "wrap",
      has_data: false,
    ),
  ]
  live table = data_table.table(places, place => place.id, @columns, default_sort: "gap")

  <data_table.Table table={@table} label="Diners">
    view cell(place, field) {
      match field {
        "name" => "{place.name}"
        "gap" => if place.gap is some(gap) { "{days(gap)}" } else { "First time" }
        else => <RatingText rating={place.rating}/>
      }
    }
  </data_table.Table>
  if @table.page_count > 1 { <data_table.Footer table={@table}/> }
}

view RatingText(rating: Opinion?) {
  if rating is some(given) {
    <Stars text="{given.score}"/>
    if not given.note.is_blank() { <span class="note">" “{given.note}”"</span> }
  } else {
    <span class="muted">"Not rated"</span>
  }
}
