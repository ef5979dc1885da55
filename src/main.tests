// Scenes run the real main on a simulated network, disk and clock. ferry.tests has their helpers.
import test_tabs { css }
import server/scenarios
import ./ferry { days_ago, signed_in }
import ./season { a_season }  // so that stet eval has it

// Starts the server and runs a scene.
pub fn play(scene: fn()) {
  play_with(["MAIL_FROM=app@example.com", "SITE_URL=https://app.example"], scene)
}

// The server has an admin and a mail relay, and these settings.
pub fn play_with(more: [Str], scene: fn()) {
  settings: [Str] = [
    "ADMIN_EMAIL=admin@example.com",
    "ADMIN_PASSWORD=a-password",
    "SMTP={scenarios.mail_relay_address("smtp")}",
  ]

  scenarios.run(main, settings: settings + more, scene)
}

test "README.md's example goes from an empty start to a suggestion" with scenarios, test_tabs {
  play(() => {
    tab = signed_in("admin").open_tab("/")
    tab.click("Admin")
    for ago in [30, 20, 10] {
      expect not tab.is_visible("Serve Fish soup")
      tab.click("Log a dinner")
      tab.type("Dish", "Fish soup")
      tab.type("Day", "{days_ago(ago)}")
      for target in ["Log dinner", "5: Seconds!", "Send rating", "Tonight"] { tab.click(target) }
    }

    expect tab.texts(css(".suggested :is(h2, .dish-name, .stars, small)"))
      == ["They'd be glad to see", "Fish soup", "5.0", "Someone aboard last had it 10 days ago."]
  })
}
