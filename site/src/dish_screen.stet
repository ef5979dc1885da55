// One dish: what its ratings have taught, and who is ready to see it again.
import ../../share/rest { Rest, usual_rest }
import ../../src/account
import ../../src/reports { Appetite, Remark, Summary }
import ./dish_editor { DishButtons }
import ./figures { ago, AverageScore, day_text, days, RestMeter, Stars }
import ./layout { Shell }
import ./rest_chart { RestChart }

view DishScreen(id: Text) at "/dishes/{id}" in Shell {
  live report = await Server.reports.one(id)
  live is_cook = await Server.account.is_cook()
  live dish = @report.dish

  <title>{@dish.name}</title>
  <header>
    <h1>{@dish.name}</h1>
    if @is_cook { <DishButtons dish={@dish}/> }
  </header>
  if @dish.is_retired {
    <p class="alert">"This dish is retired, so it's left out of the advice."</p>
  }
  <div class="with-aside">
    <div class="stack dish-report">
      <Figures dish={@dish}/>
      <hgroup>
        <h2>"Does it wear thin?"</h2>
        <p class="lesson">{lesson(@dish.rest)}</p>
        if @dish.rest is :suffers(finding) and finding.leaves_out_next_day {
          <p class="lesson">
            "The {finding.too_soon.text()} leaves out next-day ratings, which would hide the drop. The chart still shows them."
          </p>
        }
      </hgroup>
      if @report.points.is_empty() {
        <p class="empty">"There will be a chart here once it has three ratings."</p>
      } else {
        <RestChart points={@report.points} learned={@dish.rest}/>
      }
      if not @report.remarks.is_empty() { <Remarks remarks={@report.remarks}/> }
    </div>
    <aside class="card stack appetites">
      <h2>"Who is ready for it?"</h2>
      <Appetites heading="Aboard" appetites={@report.appetites.filter(it => it.is_aboard)}/>
      <Appetites heading="Ashore" appetites={@report.appetites.filter(it => not it.is_aboard)}/>
    </aside>
  </div>
}

view Figures(dish: Summary) {
  <dl class="stats">
    <div>
      <dt>"Liked"</dt>
      <dd><AverageScore average={dish.liking}/></dd>
      if dish.liking is some(liking) { <dd>"from {liking.count} ratings"</dd> }
    </div>
    <div>
      <dt>"Rest"</dt>
      <dd>{days(dish.rest.days())}</dd>
      <dd>
        if dish.rest is :unknown { "a guess, for now" } else { "learned" }
      </dd>
    </div>
    <div>
      <dt>"Times served"</dt>
      <dd>"{dish.times_served}"</dd>
      <dd><a href="/dinners?search={dish.name}">"See the log"</a></dd>
    </div>
  </dl>
}

fn lesson(learned: Rest) -> Text {
  match learned {
    :suffers(finding) => "Yes. It gets {finding.too_soon.text()} when it's back in under {days(finding.days)} ({finding.too_soon.count} ratings), and {finding.rested.text()} once it has rested."
    :holds_up(gap) => "No. It has come back within {days(gap)}, and was none the worse for it."
    :unknown => "It's too early to say. Until quick repeats show otherwise, it gets {days(usual_rest)} of rest."
  }
}

view Appetites(heading: Str, appetites: List<Appetite>) {
  if appetites.is_empty() { return }
  <div>
    <div class="shift-heading"><h3>{heading}</h3></div>
    <ul class="list">
      for appetite in appetites {
        <li>
          <div>
            {appetite.name}
            <small>
              if appetite.days_since is some(since) {
                "Had it {ago(since)}"
              } else {
                "Hasn't had it"
              }
            </small>
          </div>
          <RestMeter appetite={appetite}>
            if appetite.days_to_wait == 0 { "Ready" } else { "In {days(appetite.days_to_wait)}" }
          </RestMeter>
        </li>
      }
    </ul>
  </div>
}

view Remarks(remarks: List<Remark>) {
  <div>
    <h2>"Words to the cook"</h2>
    <ul class="list remarks">
      for remark in remarks {
        <li>
          <div><q>{remark.note}</q><small>"{remark.author} · {day_text(remark.date)}"</small></div>
          <Stars text="{remark.score}"/>
        </li>
      }
    </ul>
  </div>
}
