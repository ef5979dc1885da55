// What a shipmate can and can't learn of other people's ratings.
import calls { Edit, Seen }
import server/scenarios { anonymous, Reply, TestClient }
import server/two_worlds
import ./account
import ./ashore
import ./crew
import ./dinners
import ./dishes
import ./ferry { feed, hire, hire_cook, Sailor, serve }
import ./logbook
import ./main { play }
import ./plan
import ./reports { Report }
import ./spell { day, run }
import ./stores

with scenarios

// ## What's promised
// Each of these scenes runs twice, with different secrets. Per then makes every call, and the test
// fails if any reply differs.

// `two_worlds` can't make up these calls by itself. The dinner is one of fish soup.
fn make_the_other_calls(per: TestClient, cook: TestClient, dinner_id: Str, shipmate: Sailor) {
  entry = cook.send(Server.logbook.entry(dinner_id))
  _ = per.send(Server.stores.list(run(0, 27)))
  _ = per.post_call(Server.dishes.rename(entry.dish_id, Edit.of("Fish soup", "Gruel")))
  _ = per.post_call(Server.dinners.delete(Seen.of(entry.deletion else never)))
  _ = per.post_call(Server.account.rename(Edit.of("Per", "Pål")))
  _ = per.post_call(Server.ashore.take_off(shipmate.id, day(-27), day(0)))
}

test "at a dish's first dinner, a shipmate can't read a note, or tell who gave which score" {
  set_time_limit(5m)
  two_worlds.run(play, worlds => {
    (cook, ola, liv, per) = (hire_cook(), hire("Ola"), hire("Liv"), hire("Per"))
    soup = serve(cook, "Fish soup", 0, [ola, liv, per])
    per.rate(soup, 3)
    _ = worlds.secretly_either(
      owner: cook,
      outsiders: [per.client, anonymous()],
      () => {
        ola.rate(soup, 1, "Too salty")
        liv.client.post_call(liv.rating(soup, 5))
      },
      () => {
        ola.rate(soup, 5, "Perfect")
        liv.client.post_call(liv.rating(soup, 1))
      },
    )

    make_the_other_calls(per.client, cook, soup, ola)
  })
}

// Per is the curious one. At the dinner `id`, which only he has rated so far, his gap is 3 days, as
// are Liv's and Ola's. Eva's is 50 days, and it's Jon's first time, so both of theirs count as 42.
data Supper { cook: TestClient, id: Text, per: Sailor, others: List<Sailor> }

fn Supper.new() -> Supper {
  (cook, per) = (hire_cook(), hire("Per"))
  others = ["Liv", "Ola", "Eva", "Jon"].map(name => hire(name))
  feed(cook, "Fish soup", 50, others[..3], [5, 5, 4])
  feed(cook, "Fish soup", 3, others[..2] + [per], [5, 4, 5])
  id = serve(cook, "Fish soup", 0, others + [per])
  per.rate(id, 3)
  cook.send(Server.crew.change_shift(:a))
  Supper { cook, id, per, others }
}

// Liv, Ola, Eva and Jon give these scores. This returns the last reply.
fn Supper.rate(self, given: [Int], note: Str = "") -> Reply {
  for at in 0..3 { @others[at].rate(@id, given[at], note) }
  @others[3].client.post_call(@others[3].rating(@id, given[3], note))
}

fn Supper.report_for_per(self) -> Report {
  @per.client.send(Server.reports.one(@per.client.send(Server.logbook.entry(@id)).dish_id))
}

// A dish's chart and its rest count diners with different gaps apart, so they tell more than a
// dinner's average does.
test "no reply shows a note, a swap between diners with the same gap, or a dish's first two scores" {
  set_time_limit(5m)
  two_worlds.run(play, worlds => {
    supper = Supper()
    per = supper.per.client
    tacos = serve(supper.cook, "Tacos", 10, supper.others)  // Per can't add a third rating.
    _ = worlds.secretly_either(
      owner: supper.cook,
      outsiders: [per, anonymous()],
      () => {
        for diner in supper.others[..2] { diner.rate(tacos, 1) }
        supper.rate([1, 3, 4, 5], "Too salty")
      },
      () => {
        for diner in supper.others[..2] { diner.rate(tacos, 5) }
        supper.rate([3, 1, 5, 4])
      },
    )

    // The plan is filled from the scores, and its warning shows a rest.
    supper.cook.send(Server.plan.set_expected([copy supper.per.id], run(1, 27)))
    soup = supper.report_for_per().dish.id
    _ = supper.cook.send(Server.plan.set_dish(day(1), Edit<Text?>.of(none, soup)))
    expect supper.cook.send(Server.plan.fill(run(0, 27))).count > 0
    expect per.send(Server.plan.days())[1].planned?.warning is not none

    // There really is a chart and a learned rest for a score to leak through.
    report = supper.report_for_per()
    expect report.dish.rest is :suffers(_) and report.points.map(it => it.average.count) == [3, 8]
    make_the_other_calls(per, supper.cook, supper.id, supper.others[0])
  })
}

// ## The limits that README.md owns up to

test "a swap between diners with different gaps shows in the chart and the rest" {
  (given, marks, days) = each(([2, 2, 5, 5], [23, 48], 23), ([2, 5, 2, 5], [33, 44], 7))
  play(() => {
    supper = Supper()
    _ = supper.rate(given)
    expect supper.per.client.send(Server.logbook.entry(supper.id)).average?.text() == "3.4"
    report = supper.report_for_per()
    expect report.points.map(it => it.average.tenths) == marks and report.dish.rest.days() == days
  })
}

test "an average's three ratings may all be one person's" {
  play(() => {
    (cook, ola, per) = (hire_cook(), hire("Ola"), hire("Per"))
    for ago in [20, 10, 0] { feed(cook, "Lutefisk", ago, [ola], [1]) }
    expect per.client.send(Server.reports.list())[0].liking?.text() == "1.0"
  })
}

test "a diner's own rating is one of the three, and so uncovers the other two's total" {
  play(() => {
    (cook, liv, ola, per) = (hire_cook(), hire("Liv"), hire("Ola"), hire("Per"))
    tacos = serve(cook, "Tacos", 0, [liv, ola, per])
    for diner in [liv, ola] { diner.rate(tacos, 1) }
    expect per.client.send(Server.logbook.entry(tacos)).average is none
    per.rate(tacos, 4)
    expect per.client.send(Server.logbook.entry(tacos)).average?.text() == "2.0"
  })
}
