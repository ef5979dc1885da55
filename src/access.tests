import calls { Edit }
import server/access_test { Customer }
import server/scenarios { anonymous }
import server/two_worlds
import ./ashore
import ./dishes
import ./ferry { days_ago, hire, hire_cook, serve, signed_in }
import ./main { play }
import ./people

// This fails if a visitor gets in, or if the crew can use what's only for cooks. It finds each
// export by itself. The whole crew shares one log, so what's hidden within it is tested separately.
test "each route refuses those who may not use it" with scenarios {
  set_time_limit(5m)
  access_test.run(play, set_up_users, [:shared("/*")])
}

// The test above lets a `:shared` route send anything. This one plays a scene twice, changing only
// a secret, and fails if any route then sends an outsider something different.
test "only cooks can tell what a member's email address is" with scenarios {
  set_time_limit(5m)
  two_worlds.run(play, worlds => {
    (admin, bo) = (signed_in("admin"), hire("bo", :relief))
    _ = worlds.secretly_either(
      owner: admin,
      outsiders: [bo.client, anonymous()],
      () => admin.post_call(Server.people.invite("Ann", "ann@example.com", :crew, :a)),
      () => admin.post_call(Server.people.invite("Ann", "amy@example.com", :crew, :a)),
    )

    // The test can't make up this call by itself.
    _ = bo.client.post_call(Server.ashore.take_off(bo.id, days_ago(1), days_ago(0)))
  })
}

// This names what a cook may use, so that a new export under People counts as an admin's.
const only_for_admins = """
  /_calls/people/* except /_calls/people/list /_calls/people/invite /_calls/people/withdraw
  /_calls/people/set_disabled /_calls/people/correct_address
  """

// This is called for each of two users, on one server. It makes the calls that the test can't get
// to work by itself.
fn set_up_users(name: Str) -> Customer {
  (diner, signed_out, admin) = (hire(name), hire("old-{name}").client, signed_in("admin"))
  expect signed_out.post("/_calls/sign_out", "").status() == 204
  (cook, leaver) = (hire_cook("cook-{name}"), hire("left-{name}", role: :cook))
  dish_id = cook.send(Server.dishes.add("{name} stew"))
  _ = cook.send(Server.dishes.rename(dish_id, Edit.of("{name} stew", "{name} soup")))
  diner.rate(serve(cook, "{name} soup", 1, [diner, hire("mate-{name}")]), 4)
  Customer {
    people: [diner.client],
    staff: [copy admin, copy cook],  // They may see every user's data.
    staff_only: [
      "/_calls/people/*",
      "/_calls/ashore/*",
      "/_calls/crew/change_shift",
      "/_calls/crew/set_shift",
      "/_calls/dinners/*",
      "/_calls/dishes/* except /_calls/dishes/names",
      "/_calls/plan/* except /_calls/plan/days /_calls/plan/for_today /_calls/plan/menu",
    ],
    refused: [(signed_out, "/_calls/account/my_name"), (cook, only_for_admins)],
    leavers: [(leaver.client, admin.new_call(Server.people.set_disabled(leaver.id, true)))],
  }
}
