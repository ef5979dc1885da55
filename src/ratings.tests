import calls { Edit }
import tasks
import test_tabs { css }
import server/scenarios { TestClient, anonymous, becomes_true, kill, start, wait }
import ./dinners { Deletion }
import ./ferry { dinner_of, feed, hire, hire_cook, hire_shifts, serve }
import ./logbook
import ./main { play }
import ./dishes
import ./reports

with scenarios

fn scores_seen_by(client: TestClient, dinner_id: Str) -> List<Int> {
  client.send(Server.logbook.entry(dinner_id)).places
    .filter_map(place => place.rating.map(it => Int(it.score)))
}

test "only those who are listed can rate a dinner, once each, even after a restart" {
  play(() => {
    (cook, ola, per) = (hire_cook(), hire("Ola"), hire("Per"))
    soup = serve(cook, "Fish soup", 0, [ola])
    for outsider in [copy cook, copy per.client] {
      expect outsider.send(per.rating(soup, 1)) fails e and e.message.contains("You aren't listed")
    }

    expect anonymous().send(per.rating(soup, 1)) fails e and e.kind is :signed_out
    ola.rate(soup, 4)
    kill()
    start([])
    expect ola.rate(soup, 1) fails e and e.message == "You've already rated this dinner."
    expect scores_seen_by(cook, soup) == [4]
  })
}

test "of five ratings that one diner sends at once, one counts" {
  play(() => {
    (cook, ola) = (hire_cook(), hire("Ola"))
    soup = serve(cook, "Fish soup", 0, [ola])
    simulate(only: [], () => {
      replies = tasks.map_index(5, i => ola.client.post_call(ola.rating(soup, i + 1)))
      expect replies.count(reply => reply.status() == 200) == 1
    })
  })
}

test "if a diner rates while the cook unlists them, just one of the two succeeds" {
  play(() => {
    (cook, ola, liv) = (hire_cook(), hire("Ola"), hire("Liv"))
    soup = serve(cook, "Fish soup", 0, [ola, liv])
    rating = ola.rating(soup, 4)
    unlisting = Server.dinners.correct(
      soup,
      Edit.of(dinner_of("Fish soup", 0, [ola, liv]), dinner_of("Fish soup", 0, [liv])),
    )
    simulate(only: [], () => {
      replies = tasks.map_index(2, i => if i == 0 {
        ola.client.post_call(rating)
      } else {
        cook.post_call(unlisting)
      })

      expect replies.count(reply => reply.status() == 200) == 1
      expect replies.all(reply => reply.status() < 500)
    })
  })
}

test "a rating is saved once, even if the server crashes or its disk fails" {
  play(() => {
    (cook, ola) = (hire_cook(), hire("Ola"))
    soup = serve(cook, "Fish soup", 0, [ola])
    (same_call, rating) = (ola.client.with_header("idempotency-key", "first"), ola.rating(soup, 4))
    _ = simulate(() => same_call.post_call(rating))
    same_call.send(rating)
    expect scores_seen_by(cook, soup) == [4]
  })
}

test "a rating that was meant for one dish never lands on another" {
  play(() => {
    (cook, ola) = (hire_cook(), hire("Ola"))
    (soup, tacos) = (dinner_of("Fish soup", 0, [ola]), dinner_of("Tacos", 0, [ola]))
    id = cook.send(Server.dinners.log(soup))
    for_soup = ola.rating(id, 1)
    _ = cook.send(Server.dinners.correct(id, Edit.of(soup, tacos)))
    expect ola.client.send(for_soup) fails e and e.code == "changed_elsewhere"
    ola.rate(id, 5)
    expect cook.send(Server.dinners.correct(id, Edit.of(tacos, soup))) fails e
      and e.message.contains("its dish can't be changed")
  })
}

test "a cook can't delete a rating that they didn't know about" {
  play(() => {
    (cook, ola) = (hire_cook(), hire("Ola"))
    (id, details) = (serve(cook, "Tacos", 0, [ola]), dinner_of("Tacos", 0, [ola]))
    ola.rate(id, 5)
    expect cook.send(Server.dinners.delete(Seen.of(Deletion {
      id,
      details,
      rating_count: 0,
    }))) fails e and e.code == "changed_elsewhere"

    cook.send(Server.dinners.delete(Seen.of(Deletion { id, details, rating_count: 1 })))
  })
}

// ## Through the page

test "a diner is asked about their own dinners of the last two weeks, and can still rate older ones"
    with test_tabs {
  play(() => {
    (cook, ola, liv) = (hire_cook(), hire("Ola"), hire("Liv"))
    stew = serve(cook, "Stew", 15, [ola])
    _ = (
      serve(cook, "Pizza", 14, [ola]),
      serve(cook, "Cod", 2, [liv]),
      serve(cook, "Tacos", 0, [ola]),
    )
    ola.rate(serve(cook, "Fish soup", 1, [ola]), 3)
    tab = ola.client.open_tab("/rate")
    expect tab.texts(css(".rating-form h2")) == ["How was “Tacos”?", "How was “Pizza”?"]
    expect tab.texts(css("nav .count")) == ["2"]
    ola.rate(stew, 4)
  })
}

test "a rating needs a score, and is saved once whatever the network does" with test_tabs {
  play(() => {
    (cook, ola) = (hire_cook(), hire("Ola"))
    soup = serve(cook, "Fish soup", 0, [ola])
    tab = ola.client.open_tab("/rate")
    tab.click("Send rating")
    expect tab.count(css(".field-error")) == 1
    tab.click("4: Good")
    tab.set_network(each(:ok, :lost_request(1), :lost_reply(1), :repeat(5s)))
    tab.click("Send rating")
    wait(45s)
    expect tab.is_visible("A clean plate. There's nothing to rate.")
    expect not tab.screen().contains("already rated")
    expect scores_seen_by(cook, soup) == [4]
  })
}

test "a diner whose other phone got there first is told so" with test_tabs {
  play(() => {
    (cook, ola) = (hire_cook(), hire("Ola"))
    soup = serve(cook, "Fish soup", 0, [ola])
    tab = ola.client.open_tab("/dinners/{soup}")
    tab.click("1: Not again")
    tab.set_network(:late_request(2s))
    tab.click("Send rating")
    ola.rate(soup, 5)
    expect becomes_true(10s, () => tab.is_visible("You've already rated this dinner."))
    expect scores_seen_by(cook, soup) == [5]
  })
}

test "a rating that's begun under Tonight stays when the cook logs a newer dinner, which comes next"
    with test_tabs {
  play(() => {
    (cook, ola) = (hire_cook(), hire("Ola"))
    _ = serve(cook, "Tacos", 1, [ola])
    tab = ola.client.open_tab("/")
    tab.click("1: Not again")
    _ = serve(cook, "Cod", 0, [ola])
    wait(5s)
    expect tab.is_visible("How was “Tacos”?") and tab.is_checked("1: Not again")
    tab.click("Send rating")
    expect tab.is_visible("How was “Cod”?") and not tab.is_checked("1: Not again")
  })
}

type Interruption = newer_dinner | added_to_a_dinner | dinner_moved | dish_renamed

test "on each screen, whatever the cook does meanwhile, a rating is saved as it was begun"
    with test_tabs {
  (screen, interruption) = (each("tonight", "rate", "dinner"), each(Interruption.all))
  play(() => {
    (cook, ola, liv) = (hire_cook(), hire("Ola"), hire("Liv"))
    tacos = serve(cook, "Tacos", 2, [ola])
    missed = dinner_of("Cod", 1, [liv])
    too_old = dinner_of("Stew", 30, [ola])
    (cod, stew) = (cook.send(Server.dinners.log(missed)), cook.send(Server.dinners.log(too_old)))
    tab = ola.client.open_tab(match screen {
      "tonight" => "/"
      "rate" => "/rate"
      else => "/dinners/{tacos}"
    })

    tab.click("2: Meh")
    tab.type("A word to the cook", "Burnt")
    match interruption {
      :newer_dinner => _ = serve(cook, "Pizza", 0, [ola])
      :added_to_a_dinner =>
        _ = cook.send(Server.dinners.correct(cod, Edit.of(missed, dinner_of("Cod", 1, [liv, ola]))))
      :dinner_moved =>
        _ = cook.send(Server.dinners.correct(stew, Edit.of(too_old, dinner_of("Stew", 0, [ola]))))
      :dish_renamed => {
        dish_id = cook.send(Server.logbook.entry(tacos)).dish_id
        _ = cook.send(Server.dishes.rename(dish_id, Edit.of("Tacos", "Taco night")))
      }
    }

    wait(5s)
    tab.click(css(".rating-form:has(:checked) button"))
    expect ola.client.send(Server.logbook.entry(tacos)).own_rating
      == logbook.Opinion { score: 2, note: "Burnt" }
  })
}

const privacy_words = "You rate once. Cooks see your rating. Shipmates see only averages, but can sometimes work out your score from them."

test "a shipmate can work out a dinner's only rating, and the form warns of that" with test_tabs {
  play(() => {
    (cook, (a, b)) = (hire_cook(), hire_shifts())
    feed(cook, "Cod", 9, a, [4, 4, 4])
    cod = serve(cook, "Cod", 0, b[..1])
    tab = b[0].client.open_tab("/")
    warning = tab.texts(css(".rating-form small"))
    b[0].rate(cod, 2)
    liking = a[0].client.send(Server.reports.list())[0].liking else never
    expect liking.tenths * liking.count / 10 - 3 * 4 == 2
    expect warning == [privacy_words]
  })
}

test "every rating form, on each screen that has one, says who can learn the score" with test_tabs {
  play(() => {
    (cook, ola) = (hire_cook(), hire("Ola"))
    (cod, _) = (serve(cook, "Cod", 0, [ola]), serve(cook, "Tacos", 1, [ola]))
    screens: List<(Text, Int)> = [("/", 1), ("/rate", 2), ("/dinners/{cod}", 1)]
    for (address, forms) in screens {
      expect ola.client.open_tab(address).texts(css(".rating-form small"))
        == List.filled(forms, Text(privacy_words))
    }
  })
}
