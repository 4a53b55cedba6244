// Which update each member is to be mailed next. A queue tries its jobs in any order, so a member
// has one job at most, and their later updates wait in the table until it's over.
part of state

pub data UpdateKey { member_id: Text, id: Text }

pub UpdateKey is Json { is_saved = true }

pub data UpdateMails {}

pub UpdateMails is jobs.Queue {
  name = "ordered_notices"  // Saved jobs have this name, from when updates were called notices.
  Value = UpdateKey
}

// For a new update. If its member already has a job, the ones that follow that will come to it.
fn mail_in_turn(edit tx: saved_state.Tx, key: UpdateKey) {
  if UpdateMails {}.count_for(tx, key.member_id) == 0 {
    UpdateMails {}.add(edit tx, key.member_id, key)
  }
}

// For the change that ends an update's job, whether or not it was mailed.
pub fn State.mail_next_update(self, edit tx: saved_state.Tx, done: UpdateKey) {
  later = @updates.all().under(done.member_id).after((done.member_id, done.id))
  (member_id, id) = later.limit(1).keys().first() else return
  UpdateMails {}.add(edit tx, member_id, UpdateKey { member_id, id })
}
