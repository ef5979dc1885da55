import server/scenarios
import ./crew
import ./ferry { feed, hire_cook, hire_shifts, serve }
import ./main { play }
import ./tonight

with scenarios

test "a dish that's logged with two spaces in its name isn't suggested again the next day" {
  play(() => {
    (cook, (a, _)) = (hire_cook(), hire_shifts())
    feed(cook, "Fish soup", 30, a, [5, 5, 5])
    _ = serve(cook, "Fish  soup", 1, a)
    cook.send(Server.crew.change_shift(:a))
    expect cook.send(Server.tonight.outlook()).candidates.map(it => it.verdict) == [:just_had]
  })
}
