// The timetable, which is the same for every member.
import server/backend { Now, User }
import ./class { Class, Details, Label }
import ./state { State }

pub data Listing { label: Label, details: Details, taken: Int, waiting: Int }

pub fn listing(db: State, id: Str, saved: Class, now: Moment) -> Listing {
  claim result.label.id == id and result.taken == min(db.headcount(id), 1 << 50)
  claim result.waiting == if now < saved.starts { db.queue(id, now).size } else { 0 }

  Listing {
    label: saved.label(id),
    details: saved.details,
    taken: db.places_taken(id),
    waiting: if now < saved.starts { db.waiting_list(id, now).size } else { 0 },
  }
}

export query upcoming(_: User, db: State, now: Now) -> List<Listing> {
  db.upcoming_classes(now).map(((id, saved)) => listing(db, id, saved, now))
}
