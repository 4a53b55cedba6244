// Scenes run the real main on a simulated network, disk and clock.
import server/members
import server/rules
import server/scenarios
import ./account { joined }  // so that stet eval has it

// Starts the server and runs a scene. Put any settings that the server needs here, as in "LIMIT=5".
pub fn play(relay: Str? = none, scene: fn()) {
  settings: [Str] = [
    "ADMIN_EMAIL=admin@example.com",
    "ADMIN_PASSWORD=a-password",
    "SMTP={relay else scenarios.mail_relay_address("smtp")}",
    "MAIL_FROM=app@example.com",
    "SITE_URL=https://app.example",
  ]

  scenarios.run(
    main,
    settings: settings,
    other_programs: address => disable_as_older_build(address) catch _ { 1 },
    scene,
  )
}

// A scene runs this as a program that's named for an address. It disables that account, and saves
// nothing in the State.
fn disable_as_older_build(address: Str) -> u8 {
  with saved_state.Store = database.open(state.store_options) {
    database.upkeep().run(() => database.change(rules.no_caller(), (_, tx) => {
      member = tx.members.by_name(address) else never
      members.disable(edit tx, member.id, members.allowed_by_app(), database)
    }))
  }

  0
}
