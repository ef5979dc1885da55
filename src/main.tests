// Scenes run the real main on a simulated network, disk and clock. ferry.tests has their helpers.
import server/scenarios
import ./season { a_season }  // so that stet eval has it

// Starts the server and runs a scene.
pub fn play(scene: fn()) {
  play_with(["MAIL_FROM=app@example.com", "SITE_URL=https://app.example"], scene)
}

// The server has an admin and a mail relay, and these settings.
pub fn play_with(more: [Str], scene: fn()) {
  settings: [Str] = [
    "ADMIN_EMAIL=admin@example.com",
    "ADMIN_PASSWORD=a-password",
    "SMTP={scenarios.mail_relay_address("smtp")}",
  ]

  scenarios.run(main, settings: settings + more, scene)
}
