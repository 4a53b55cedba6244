// Leaves the saved data as an older build would have. Call these while the server is stopped.
import server/members
import server/rules
import server/saved_state { Tx }
import server/scenarios { run_command }
import ../state { State, database }

// Disables their account, and saves nothing in the State.
pub fn disable_account(name: Str) { expect run_command(name, program: "disable").exit_code == 0 }

// Leaves them a job in the old queue for each of these updates, and no other job. Their first
// update is at position 0.
pub fn leave_unsent(name: Str, positions: [Int]) {
  arguments = "{name} {positions.map(it => "{it}").join(" ")}"
  expect run_command(arguments, program: "leave-unsent").exit_code == 0
}

// What a scene runs in place of main for each of those programs.
pub fn run(program: Str) -> u8 {
  arguments = Env.args().map(it => "{it}")
  with saved_state.Store = database.open(state.store_options) {
    database.upkeep().run(() => database.change(rules.no_caller(), (db, tx) => {
      member_id = copy (tx.members.by_name("{arguments[0]}@example.com") else never).id
      match program {
        "disable" => members.disable(edit tx, member_id, members.allowed_by_app(), database)
        "leave-unsent" => {
          positions = arguments[1..].map(it => it.to_int() else never)
          state.queue_unordered(db, edit tx, member_id, positions)
        }
        else => panic("no older build has that program")
      }
    }))
  }

  0
}
