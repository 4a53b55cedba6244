// A class's later weeks are the classes on later dates that have its weekly time. Nothing links
// them in the saved data, so they're looked up each time.
import time
import ./class { Details }
import ./state { State }

// The ids of the later weeks of a class that has these details, in the order they were published.
pub fn of(db: State, details: Details) -> List<Text> {
  claim every id: Text { result.has(id) == db.is_later_week(id, details) }
  claim result.all_distinct(id => id) and identical(result, db.all_later_weeks(details))

  weeks = all_weeks(db, details)
  later = weeks.filter(id => day_of(db, id) is some(day) and details.day < day).sorted()
  prove later.all_distinct(id => id)
  prove every id: Text { later.has(id) == db.is_later_week(id, details) }
  prove every id: Text {
    db.all_later_weeks(details).has(id) == db.is_later_week(id, details)
  }

  proof same_members_sorted(later, db.all_later_weeks(details), (a, b) => a < b)
  later
}

// The first date, from this class's own on, that has two or more classes at its weekly time.
pub fn first_shared_date(db: State, details: Details) -> time.Date? {
  claim if result is some(day) {
    any id: Text {
      db.is_week_from(id, details) and db.has_twin(id) and db.classes.row(id)?.details.day == day
    }
  }

  claim every id: Text {
    if db.is_week_from(id, details) and db.has_twin(id) and db.classes.row(id) is some(class) {
      result is some(day) and day <= class.details.day
    }
  }

  weeks = all_weeks(db, details)
  shared = weeks.filter(id => {
    day_of(db, id) is some(day)
      and details.day <= day
      and weeks.any(other => other != id and day_of(db, other) == day)
  })

  prove every id: Text {
    shared.has(id) == (db.is_week_from(id, details) and db.has_twin(id))
  }

  shared.filter_map(id => day_of(db, id)).min()
}

// Gives each of these classes whatever differs between `was` and `edited`, and returns how many of
// them now differ. It moves nobody.
pub fn edit_all(edit db: State, ids: [Text], was: Details, edited: Details, now: Moment) -> Int {
  proved require ids.all_distinct(id => id)
  claim if succeeds { state.only_edited(old db, db, ids, now) }
  claim if succeeds {
    every id in ids { state.followed_edit(old db, db, id, was, edited) }
  }

  claim if succeeds {
    result == ids.count(id => state.class_differs(old db, db, id))
  }

  var changed_count = 0
  for done, id in ids {
    invariant state.only_edited(old db, db, ids[..done], now)
    invariant every it in ids[..done] { state.followed_edit(old db, db, it, was, edited) }
    invariant changed_count == ids[..done].count(it => state.class_differs(old db, db, it))

    week = db.upcoming_class(id, now).details
    details = week.with_changes(was, edited)
    db.edit_class(id, week, details, now, is_one_of_several: true)
    if details != week { changed_count += 1 }
  }

  changed_count
}

// The ids of the classes that have this one's weekly time, on any date.
fn all_weeks(db: State, details: Details) -> List<Text> {
  claim result.all_distinct(id => id)
  claim every id: Text {
    result.has(id) == (db.classes.row(id)?.details.weekly_time() == details.weekly_time())
  }

  db.classes.all_with_key(it => it.weekly_time, details.weekly_time()).keys()
}

fn day_of(db: State, class_id: Str) -> time.Date? { db.classes.get(class_id)?.details.day }
