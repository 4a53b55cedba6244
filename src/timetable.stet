// The timetable, which is the same for every member.
import server/backend { Now, User }
import ./class { Details }
import ./state { State }

pub data Listing { key id: Text, details: Details }

export query upcoming(_: User, db: State, now: Now) -> List<Listing> {
  db.upcoming_classes(now).map(((id, saved)) => Listing { id, details: saved.details })
}
