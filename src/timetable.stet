// The timetable, which is the same for every member.
import server/backend { Now, User }
import ../share/label { Label }
import ../share/notice_period { NoticeHours, notice_periods }
import ./class { Class, Details, is_short_notice }
import ./state { State }

// A request whose notice period is over `longest_notice` would be too late for the class.
pub data Listing {
  label: Label,
  details: Details,
  taken: Int,
  waiting: Int,
  longest_notice: NoticeHours,
}

pub spec fn has_true_totals(shown: Listing, db: State, now: Moment) -> Bool {
  id = shown.label.id
  shown.taken == min(db.headcount(id), 1 << 50)
    and shown.waiting == if db.is_still_to_come(id, now) { db.queue(id, now).size } else { 0 }
}

pub fn listing(db: State, id: Str, saved: Class, now: Moment) -> Listing {
  proved require identical(db.classes.row(id), some(saved))
  claim result.label.id == id and has_true_totals(result, db, now)

  Listing {
    label: saved.label(id),
    details: saved.details,
    taken: db.places_taken(id),
    waiting: if now < saved.starts { db.waiting_list(id, now).size } else { 0 },
    longest_notice: notice_periods.last_where(
      hours => not is_short_notice(saved.starts, hours, now)
    ) else 0,
  }
}

export query upcoming(_: User, db: State, now: Now) -> List<Listing> {
  claim succeeds and every it in result { has_true_totals(it, db, now) }

  db.upcoming_classes(now).map(((id, saved)) => listing(db, id, saved, now))
}
