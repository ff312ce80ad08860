// Scenes run the real main on a simulated network, disk and clock.
import server/scenarios
import ./account { signed_in }     // so that stet eval has it
import ./people { invited }        // so that stet eval has it
import ./players { game_between }  // so that stet eval has it

// Starts the server and runs a scene.
pub fn play(scene: fn()) { play_from([], scene) }

// `files` are what the disk starts with.
pub fn play_from(files: [(Str, [u8])], scene: fn()) {
  settings: [Str] = [
    "ADMIN_EMAIL=admin@example.com",
    "ADMIN_PASSWORD=a-password",
    "SMTP={scenarios.mail_relay_address("smtp")}",
    "MAIL_FROM=app@example.com",
    "SITE_URL=https://app.example",
  ]

  scenarios.run(main, settings: settings, files: files, scene)
}

test "the server starts with no settings and no data" with scenarios {
  scenarios.run(main, () => { expect scenarios.anonymous().get("/healthz").status() == 200 })
}
