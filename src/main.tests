// Scenes run the real main on a simulated network, disk and clock.
import server/scenarios

// Starts the server and runs a scene. Put any settings that the server needs here, as in "LIMIT=5".
pub fn play(scene: fn()) {
  settings: [Str] = [
    "ADMIN_EMAIL=admin@example.com",
    "ADMIN_PASSWORD=a-password",
    "SMTP={scenarios.mail_relay_address("smtp")}",
    "MAIL_FROM=app@example.com",
    "SITE_URL=https://app.example",
    "TIME_ZONE=America/New_York",
  ]

  scenarios.run(main, settings: settings, scene)
}

// Stops the server, so that a scene can save what an earlier release would have.
pub fn stopped_store() -> saved_state.OpenStore<state.State> {
  scenarios.send_sigterm()
  database.open_in("data", state.store_options)
}
