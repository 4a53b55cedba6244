// Scenes run the real main on a simulated network, disk and clock.
import server/scenarios
import ./helpers/accounts { joined, signed_in }  // so that stet eval has them
import ./helpers/older_build

// Starts the server and runs a scene. `stet eval` starts its own scenes with this, but only while
// the scene is its one parameter.
pub fn play(scene: fn()) { play_with_relay(scenarios.mail_relay_address("smtp"), scene) }

// Put any settings that the server needs here, as in "LIMIT=5".
pub fn play_with_relay(relay: Str, scene: fn()) {
  settings: [Str] = [
    "ADMIN_EMAIL=admin@example.com",
    "ADMIN_PASSWORD=a-password",
    "SMTP={relay}",
    "MAIL_FROM=app@example.com",
    "SITE_URL=https://app.example",
  ]

  scenarios.run(
    main,
    settings: settings,
    other_programs: name => older_build.run(name) catch _ { 1 },
    scene,
  )
}
