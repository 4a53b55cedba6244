// Which notice each member is to be mailed next. A queue tries its jobs in any order, so a member
// has one job at most, and their later notices wait in the table until it's over.
part of state

pub data NoticeKey { member_id: Text, id: Text }

pub NoticeKey is Json { is_saved = true }

pub data NoticeMails {}

pub NoticeMails is jobs.Queue {
  name = "notices"
  Value = NoticeKey
}

// For a new notice. If its member already has a job, the ones that follow that will come to it.
fn mail_in_turn(edit tx: saved_state.Tx, key: NoticeKey) {
  if NoticeMails {}.count_for(tx, key.member_id) == 0 {
    NoticeMails {}.add(edit tx, key.member_id, key)
  }
}

// For the change that ends a notice's job, whether or not it was mailed.
pub fn State.mail_next_notice(self, edit tx: saved_state.Tx, done: NoticeKey) {
  later = @notices.all().under(done.member_id).after((done.member_id, done.id))
  (member_id, id) = later.limit(1).keys().first() else return
  NoticeMails {}.add(edit tx, member_id, NoticeKey { member_id, id })
}
