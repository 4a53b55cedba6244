// What staff see of the classes, and of the people in them.
import server/backend { Now, Staff }
import ../share/label { Label }
import ./account
import ./later_weeks
import ./request { Request }
import ./state { State }
import ./timetable { Listing }

// The past ones have the latest first.
pub data Overview { upcoming: List<Listing>, past: List<Listing> }

const max_past_shown = 200

export query overview(_: Staff, db: State, now: Now) -> Overview {
  claim succeeds and every it in result.upcoming { timetable.has_true_totals(it, db, now) }
  claim succeeds and every it in result.past { timetable.has_true_totals(it, db, now) }

  past = db.classes.all_by(it => it.starts).through(now).reversed().limit(max_past_shown).to_list()
  Overview {
    upcoming: db.upcoming_classes(now).map(((id, saved)) => timetable.listing(db, id, saved, now)),
    past: past.map(((id, saved)) => timetable.listing(db, id, saved, now)),
  }
}

// Someone who is in a class or has a turn for it. `rank` is 1 if it's their first choice.
pub data Entry {
  request_id: Text,
  name: Text,
  rank: Int,
  made_at: Moment,
  place: Label?,
  awaited: List<Label>,
  is_disabled: Bool,  // This is false once the class has started, since its roster is then final.
}

pub data Roster {
  listing: Listing,
  has_started: Bool,
  later_weeks: Int,
  placed: List<Entry>,
  waiting: List<Entry>,
  too_late: List<Entry>,
}

export query of_class(staff: Staff, db: State, now: Now, id: Text) -> Roster {
  claim succeeds == (db.classes.row(id) is not none)
  claim if succeeds {
    result.listing.label.id == id and timetable.has_true_totals(result.listing, db, now)
  }

  claim if succeeds {
    every request_id: Text {
      result.placed.map(it => it.request_id).has(request_id) == (db.place_of(request_id) == id)
    }
  }

  claim if succeeds and db.is_still_to_come(id, now) {
    result.waiting.map(it => it.request_id) == db.queue(id, now)
  }

  claim if succeeds {
    every request_id: Text {
      result.too_late.map(it => it.request_id).has(request_id)
        == db.is_too_late(request_id, id, now)
    }
  }

  claim if succeeds { result.too_late.map(it => it.request_id).is_sorted() }
  claim if succeeds and db.classes.row(id) is some(saved) {
    result.later_weeks == db.all_later_weeks(saved.details).size
  }

  listing = timetable.listing(db, id, db.class(id), now)
  has_started = not db.is_upcoming(id, now)
  week_count = later_weeks.of(db, listing.details).size
  placed = entries(db, staff, db.requests_in(staff, id), id, now)
  if has_started {
    return Roster {
      listing,
      has_started,
      later_weeks: week_count,
      placed,
      waiting: [],
      too_late: [],
    }
  }

  waiting = entries(db, staff, db.requests_waiting_for(staff, id, now), id, now)
  too_late = entries(db, staff, db.requests_too_late_for(staff, id, now), id, now)
  Roster { listing, has_started, later_weeks: week_count, placed, waiting, too_late }
}

fn entries(
  db: State,
  staff: Staff,
  rows: [(Text, Request)],
  class_id: Str,
  now: Moment,
) -> List<Entry> {
  claim result.map(it => it.request_id) == rows.map(row => row.0)

  rows.map(((request_id, saved)) => {
    is_disabled = db.is_member_disabled(staff, saved.member_id)
    still_awaited = saved.awaited().filter(id => db.timing(request_id, id, now) is :in_time)
    index = saved.choices.find(class_id) else panic("it was found by one of its choices")
    Entry {
      request_id,
      name: account.name_of(db, saved.member_id),
      rank: index + 1,
      made_at: saved.made_at,
      place: db.place_label(saved),
      awaited: still_awaited.filter_map(id => db.label(id)),
      is_disabled: is_disabled and db.is_upcoming(class_id, now),
    }
  })
}
