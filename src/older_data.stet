// Takes over what older builds saved. Nothing else has to know how their data differed, apart from
// a field's default and share/cause.stet.
part of state

import server/rules

// For every start. It changes nothing if there's nothing to take over.
pub fn take_over_older_data() {
  record_disabled_members()
  take_over_unsent_mail()
}

// Older builds had their disabled members only in their accounts.
fn record_disabled_members() {
  for member in database.members().list().items {
    if member.disabled {
      database.change(rules.no_caller(), (db, _) => db.disable(member.id))
    }
  }
}

// Older builds had a job in this queue for each update. Nothing adds to it or runs it now.
data UnorderedMails {}

UnorderedMails is jobs.Queue {
  name = "notices"
  Value = UpdateKey
}

fn take_over_unsent_mail() {
  queued = database.jobs()
  if queued.count(UnorderedMails {}) + queued.count_given_up(UnorderedMails {}) == 0 { return }
  for member_id in database.state().names.all().keys() {
    database.change(rules.no_caller(), (db, tx) => db.put_unsent_mail_in_order(edit tx, member_id))
  }
}

// Has a member's jobs from an older build mailed in order. One that a later update has already
// overtaken can't be, so it's dropped.
fn State.put_unsent_mail_in_order(self, edit tx: saved_state.Tx, member_id: Str) {
  var unsent = Set<Text>()
  while UnorderedMails {}.first_for(tx, member_id) is some(job) {
    unsent.add(job.value.id)
    UnorderedMails {}.cancel(edit tx, job)
  }

  UnorderedMails {}.remove_for(edit tx, member_id)  // These had been given up.

  ids = @updates.all().under(member_id).keys().map(((_, id)) => copy id)
  last_done = ids.find_last_where(id => not unsent.has(id)) else -1
  if ids.get(last_done + 1) is some(id) { mail_in_turn(edit tx, UpdateKey { member_id, id }) }
}
