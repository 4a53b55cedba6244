// Rows for the tests that use a State without a server.
import ./class { Details, Places }

pub const today = Moment.epoch()

pub fn class_with(places: Places, starts: Moment = today + 24h) -> Class {
  (day, clock) = (time.date(starts), time.time_of_day(starts))
  Class { details: Details { title: "A class", day, time: clock, places }, starts }
}

pub fn request_by(member_id: Str, choices: Choices, holding: Str = "") -> Request {
  awaited_count = choices.find(holding) else choices.size
  Request { member_id, made_at: today, choices, awaited_count }
}

// Ann has the one place in Yoga. Bo has the one in Spin and would prefer Yoga, and Cy is waiting
// for Yoga too. Barre is empty.
pub fn sample_state() -> State {
  var sample = State {}
  for id in ["yoga", "spin", "barre"] { sample.classes.insert(id, class_with(1)) }
  sample.requests.insert("1", request_by("ann", ["yoga", "barre"], holding: "yoga"))
  sample.requests.insert("2", request_by("bo", ["yoga", "spin"], holding: "spin"))
  sample.requests.insert("3", request_by("cy", ["yoga"]))
  moved = Update { at: today, kind: :new_place, headline: "You have a place", text: "" }
  sample.updates.insert(("bo", "1"), Private("bo", moved))
  sample.chains.insert("1", Private(staff_owner, Chain { at: today, started_by: "sam", moves: [] }))
  sample
}

// The member's first update is at position 0.
pub fn queue_unordered(db: State, edit tx: saved_state.Tx, member_id: Str, positions: [Int]) {
  UpdateMails {}.remove_for(edit tx, member_id)
  keys = db.updates.all().under(member_id).keys()
  for position in positions {
    UnorderedMails {}.add(edit tx, member_id, UpdateKey { member_id, id: keys[position].1 })
  }
}
