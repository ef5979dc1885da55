import tasks
import server/scenarios { wait }
import ./ferry { dinner_of, hire, hire_cook, serve }
import ./main { play }

with scenarios

test "logging a dinner adds its dish, unless that's on the menu already" {
  play(() => {
    (cook, ola) = (hire_cook(), hire("Ola"))
    _ = serve(cook, "Fish soup", 3, [ola])
    id = serve(cook, " fish SOUP", 0, [ola])
    expect cook.send(Server.dishes.names()) == ["Fish soup"]
    expect cook.send(Server.dinners.details(id)) == dinner_of("Fish soup", 0, [ola])
  })
}

test "tomorrow's dinner can't be logged until midnight in Norway" {
  play(() => {
    (cook, ola) = (hire_cook(), hire("Ola"))
    wait(13h)
    expect serve(cook, "Tacos", -1, [ola]) fails e and e.message == "That day hasn't come yet."
    wait(1h)
    _ = serve(cook, "Tacos", -1, [ola])
  })
}

test "a dinner that's refused doesn't add its dish to the menu" {
  play(() => {
    (cook, liv) = (hire_cook(), hire("Liv"))
    cod = serve(cook, "Cod", 1, [liv])
    liv.rate(cod, 4)
    expect serve(cook, "Halibut", -1, [liv]) fails e and e.message == "That day hasn't come yet."
    change = Edit.of(dinner_of("Cod", 1, [liv]), dinner_of("Halibut", 1, [liv]))
    expect cook.send(Server.dinners.correct(cod, change)) fails e
      and e.message.starts_with("This dinner has been rated")
    expect cook.send(Server.dishes.names()) == ["Cod"]
  })
}

test "a stranger can't be listed at a dinner" {
  play(() => {
    (cook, ola) = (hire_cook(), hire("Ola"))
    entered = Details { ..dinner_of("Tacos", 0, [ola]), diners: [ola.id, "stowaway"] }
    expect cook.send(Server.dinners.log(entered)) fails e
      and e.message == "Only the crew can be listed at a dinner."
  })
}

test "when two cooks log the same dinner at once, it's saved once" {
  play(() => {
    (cooks, ola) = ([hire_cook(), hire_cook("Nils")], hire("Ola"))
    logging = Server.dinners.log(dinner_of("Tacos", 0, [ola]))
    simulate(only: [], () => {
      replies = tasks.map_index(2, i => cooks[i].post_call(logging))
      expect replies.count(reply => reply.status() == 200) == 1
      expect replies.count(reply => reply.contains("already logged for that day")) == 1
    })
  })
}

test "a screen that's behind can't correct or delete a dinner" {
  play(() => {
    (cook, ola, liv) = (hire_cook(), hire("Ola"), hire("Liv"))
    (id, first) = (serve(cook, "Tacos", 0, [ola]), dinner_of("Tacos", 0, [ola]))
    second = cook.send(Server.dinners.correct(id, Edit.of(first, dinner_of("Pizza", 1, [liv]))))
    late = Edit.of(first, dinner_of("Tacos", 2, [ola]))
    expect cook.send(Server.dinners.correct(id, late)) fails e and e.code == "changed_elsewhere"
    expect cook.send(Server.dinners.delete(Seen.of(Deletion {
      id,
      details: first,
      rating_count: 0,
    }))) fails e and e.code == "changed_elsewhere"

    cook.send(Server.dinners.delete(Seen.of(Deletion { id, details: second, rating_count: 0 })))
    expect cook.send(Server.dinners.details(id)) fails e and e.kind is :not_found
  })
}
