// A member's allowance of mail for a day. An update uses some of it just before it's sent. If it
// did so when it was queued, the day after an outage would have two days' mail, and if it did so
// afterward, a crash could leave it uncounted.
part of state

const max_daily_mails = 50

// A member's earlier days only matter to mail that was held up, or if the clock is set back.
const max_days_kept = 7

// It's `used_earlier` if another try today counted this update, and may have delivered it.
pub type Allowance = refused | used_earlier | used(time.Date)

pub fn State.use_allowance(edit self, key: UpdateKey, queued_at: Moment, now: Moment) -> Allowance {
  today = time.date(now)
  ids = @mailed.get((key.member_id, today)) else []
  if ids.has(key.id) { return :used_earlier }

  // An update that an earlier day had no room for isn't mailed on a later one.
  days_waited = @mailed.all()
    .from((key.member_id, time.date(min(queued_at, now))))
    .through((key.member_id, today))
  if days_waited.values().any(it => it.size >= max_daily_mails and not it.has(key.id)) {
    return :refused
  }

  if not @mailed.has((key.member_id, today))
      and @mailed.count_under(key.member_id) >= max_days_kept {
    @mailed.remove(@mailed.all().under(key.member_id).limit(1).keys()[0])
  }

  @mailed.put((key.member_id, today), ids + [key.id])
  :used(today)
}

pub fn State.give_back_allowance(edit self, key: UpdateKey, day: time.Date) {
  _ = @mailed.update((key.member_id, day), ids => ids.retain(id => id != key.id))
}
