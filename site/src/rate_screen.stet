// The recent dinners that are waiting for this user's rating.
import icons { Icon }
import ../../src/ratings
import ./layout { Shell }
import ./rating_form { RatingForm }

view RateScreen() at "/rate" in Shell {
  live waiting = await Server.ratings.waiting()

  <title>"Rate"</title>
  <hgroup>
    <h1>"Rate your dinners"</h1>
    <p>
      "Those from the last two weeks are here. You can rate an older one from "
      <a href="/dinners">"the log"</a> "."
    </p>
  </hgroup>
  if @waiting.is_empty() {
    <div class="empty">
      <Icon name={icons.utensils}/><p>"A clean plate. There's nothing to rate."</p>
    </div>
  }
  <div class="rating-forms">
    for dinner in @waiting { <RatingForm dinner={dinner}/> }
  </div>
}
