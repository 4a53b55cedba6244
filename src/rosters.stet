// What staff see of the classes.
import server/backend { Now, Staff }
import ./state { State }
import ./timetable { Listing }

// The past ones have the latest first.
pub data Overview { upcoming: List<Listing>, past: List<Listing> }

const max_past_shown = 200

export query overview(_: Staff, db: State, now: Now) -> Overview {
  past = db.classes.all_by(it => it.starts).through(now).reversed().limit(max_past_shown).to_list()
  Overview {
    upcoming: db.upcoming_classes(now).map(((id, saved)) => timetable.listing(db, id, saved, now)),
    past: past.map(((id, saved)) => timetable.listing(db, id, saved, now)),
  }
}
