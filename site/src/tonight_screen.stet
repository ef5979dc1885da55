// The first screen: what to cook for those who are aboard.
import icons { Icon }
import locale
import ../../src/account
import ../../src/crew
import ../../src/plan
import ../../src/ratings { Unrated }
import ../../src/tonight
import ./aboard { AboardPanel }
import ./layout { Shell }
import ./planned_dish { PlannedToday }
import ./rating_form { RatingForm }
import ./suggestions { Advice }

view TonightScreen() at "/" in Shell {
  live outlook = await Server.tonight.outlook()
  live planned = await Server.plan.for_today()
  live shipmates = await Server.crew.list()
  live unrated = await Server.ratings.waiting()
  live is_cook = await Server.account.is_cook()
  live aboard_count = @shipmates.count(shipmate => shipmate.is_aboard)

  <title>"Tonight"</title>
  <header class="banner">
    <hgroup>
      <h1>"What's for dinner?"</h1>
      <p>
        "{locale.date(@outlook.today, :full)} · " <a href="#aboard">"{@aboard_count} aboard"</a>
      </p>
    </hgroup>
    if @is_cook {
      <a class="button" href="/dinners/new"><Icon name={icons.plus}/>"Log a dinner"</a>
    }
  </header>
  <div class="with-aside">
    <div class="stack advice">
      for served in @outlook.served_today {
        <p class="alert success">
          <Icon name={icons.utensils}/>
          <span>"On the table today: " <a href="/dinners/{served.id}">{served.dish}</a></span>
        </p>
      }
      if @planned is some(planned) { <PlannedToday planned={planned} is_cook={@is_cook}/> }
      <NextRating unrated={@unrated}/>
      if @aboard_count == 0 {
        <div class="empty">
          <Icon name={icons.ship}/>
          <p>"Tick who is aboard, to see what they'd be glad of."</p>
          if @is_cook and @shipmates.size == 1 {
            <a class="button primary" href="/people">"Invite the crew"</a>
          }
        </div>
      } else {
        <Advice outlook={@outlook} is_cook={@is_cook}/>
      }
    </div>
    <AboardPanel shipmates={@shipmates} is_cook={@is_cook}/>
  </div>
}

// Asks about the newest dinner, but never takes away a form that the diner has begun.
view NextRating(unrated: List<Unrated>) {
  var begun: Text? = none

  dinner = unrated.first_where(it => @begun == it.id) else unrated.first() else return

  <div on.input={@begun = dinner.id}><RatingForm key={dinner.id} dinner={dinner}/></div>
}
