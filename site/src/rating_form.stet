// Rating one dinner.
import calls
import icons { Icon }
import widgets/toasts
import ../../share/scores
import ../../src/ratings { Unrated }
import ./figures { day_text }

pub view RatingForm(dinner: Unrated) {
  live decision = calls.deciding_on(dinner.dish_id)

  <form
    class="card rating-form"
    aria-label="Rate {dinner.dish}"
    on.submit={
      await Server.ratings.rate(dinner.id, @decision.seen, form)
      toasts.show("Takk for maten! Your rating is in.", kind: :success)
    }
  >
    <hgroup>
      <h2>"How was “{dinner.dish}”?"</h2>
      <p>{day_text(dinner.date)}</p>
    </hgroup>
    <fieldset name="score" aria-label="Score">
      <div class="scale">
        for score in 1..=5 {
          <label>
            <input
              type="radio"
              name="score"
              value="{score}"
              aria-label="{score}: {scores.meaning(score)}"
              required
            />
            <Icon name={icons.star}/>
            {scores.meaning(score)}
          </label>
        }
      </div>
    </fieldset>
    <div class="row send">
      <div>
        <input
          name="note"
          aria-label="A word to the cook"
          placeholder="A word to the cook?"
          autocomplete="off"
        />
      </div>
      <button class="primary">"Send rating"</button>
    </div>
    <small class="muted">
      "You rate once. Cooks see your rating. Shipmates see only averages, but can sometimes work out your score from them."
    </small>
  </form>
}
