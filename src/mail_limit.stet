// How many notices a member may be mailed in a day. They're counted as they're sent, and not as
// they're queued, or the day after an outage would have the day before's mail on top of its own.
part of state

const max_daily_mails = 50

// A member's earlier counts only matter if the clock is set back.
const max_days_counted = 7

pub fn State.may_mail(self, member_id: Str, now: Moment) -> Bool {
  (@mail_counts.get((member_id, time.date(now))) else 0) < max_daily_mails
}

pub fn State.count_mail(edit self, edit tx: saved_state.Tx, member_id: Str) {
  claim identical(self, State { ..old self, mail_counts: @mail_counts })

  today = time.date(tx.now)
  sent = @mail_counts.get((member_id, today)) else 0
  if sent == 0 and @mail_counts.count_under(member_id) >= max_days_counted {
    @mail_counts.remove(@mail_counts.all().under(member_id).limit(1).keys()[0])
  }

  @mail_counts.put((member_id, today), sent + 1)

  // Otherwise the rest could wait in the queue until tomorrow.
  if not @may_mail(member_id, tx.now) { NoticeMails {}.remove_for(edit tx, member_id) }
}
