// Scenes run the real main on a simulated network, disk and clock.
import server/scenarios { anonymous }
import ./account
import ./people
import ./reset
import ./schedule
import ./helpers/users { signed_in }

const admin_email = "ADMIN_EMAIL=admin@example.com"
const admin_password = "ADMIN_PASSWORD=a-password"

// Starts the server and runs a scene. Put any settings that the server needs here, as in "LIMIT=5".
pub fn play(scene: fn()) {
  settings: [Str] = [
    admin_email,
    admin_password,
    "SMTP={scenarios.mail_relay_address("smtp")}",
    "MAIL_FROM=app@example.com",
    "SITE_URL=https://app.example",
    "TIME_ZONE=America/New_York",
  ]

  scenarios.run(main, settings: settings, scene)
}

// Stops the server, so that a scene can save what an earlier release would have.
pub fn stopped_store() -> saved_state.OpenStore<state.State> {
  scenarios.send_sigterm()
  database.open_in("data", state.store_options)
}

// ## Settings

// A scene is given an empty folder "data", so these ask for another.
fn has_data_folder() -> Bool {
  scenarios.main_host().edit_disk(disk => disk.folders.any((path, _) => path.ends_with("new")))
}

test "an unknown time zone stops a new server before it makes its data folder" with scenarios {
  scenarios.run(main, autostart: false, settings: ["TIME_ZONE=Mars/Olympus", "DATA=new"], () => {
    ended = scenarios.run_command("")
    expect ended.exit_code != 0
    expect ended.stderr.contains("TIME_ZONE: it has to name a zone, such as America/New_York")
    expect not has_data_folder()
  })
}

test "with no time zone, the Schedule is in UTC" with scenarios {
  scenarios.run(main, settings: [admin_email, admin_password, "DATA=new"], () => {
    expect signed_in("admin").send(Server.schedule.list()).zone == "UTC" and has_data_folder()
  })
}

test "with a relay but no sender, the admin can sign in, and whatever needs a mail is refused"
    with scenarios {
  settings: [Str] = [admin_email, admin_password, "SMTP={scenarios.mail_relay_address("smtp")}"]

  scenarios.run(main, settings: settings, () => {
    for (caller, call) in [
      (anonymous(), Server.account.join("Ann", "ann@example.com", "a-password", none)),
      (signed_in("admin"), Server.people.invite("Ann", "ann@example.com", :volunteer)),
      (anonymous(), Server.reset.send_link("admin@example.com")),
    ] {
      expect caller.send(call) fails e and e.message == "This site can't send email yet."
    }
  })
}
