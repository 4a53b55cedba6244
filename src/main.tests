// Scenes run the real main on a simulated network, disk and clock.
import server/members
import server/rules
import server/scenarios
import ./account { joined }  // so that stet eval has it

// Starts the server and runs a scene. Put any settings that the server needs here, as in "LIMIT=5".
pub fn play(relay: Str? = none, scene: fn()) {
  settings: [Str] = [
    "ADMIN_EMAIL=admin@example.com",
    "ADMIN_PASSWORD=a-password",
    "SMTP={relay else scenarios.mail_relay_address("smtp")}",
    "MAIL_FROM=app@example.com",
    "SITE_URL=https://app.example",
  ]

  scenarios.run(
    main,
    settings: settings,
    other_programs: name => run_as_older_build(name) catch _ { 1 },
    scene,
  )
}

fn run_as_older_build(name: Str) -> u8 {
  match name.cut(':') {
    (address, none) => disable_as_older_build(address)
    (address, some(unsent)) => queue_as_older_build(address, unsent)
  }
}

// A scene runs this as a program that's named for an address. It disables that account, and saves
// nothing in the State.
fn disable_as_older_build(address: Str) -> u8 {
  with saved_state.Store = database.open(state.store_options) {
    database.upkeep().run(() => database.change(rules.no_caller(), (_, tx) => {
      member = tx.members.by_name(address) else never
      members.disable(edit tx, member.id, members.allowed_by_app(), database)
    }))
  }

  0
}

// A scene runs this as a program with a name such as "bo@example.com:02". It leaves that member a
// job in the old queue for each of those notices, counting from their first, and no other job.
fn queue_as_older_build(address: Str, unsent: Str) -> u8 {
  with saved_state.Store = database.open(state.store_options) {
    database.upkeep().run(() => database.change(rules.no_caller(), (db, tx) => {
      member_id = copy (tx.members.by_name(address) else never).id
      state.queue_unordered(db, edit tx, member_id, unsent)
    }))
  }

  0
}
