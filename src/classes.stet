// What staff do to classes.
import calls { Edit, LateEdit, Seen }
import text_search
import tzdata
import server/backend { Staff, Tx }
import ../share/label { Label }
import ./class { Details }
import ./later_weeks
import ./state { State }

pub type Weeks = Int where 1 <= it <= 26, "Enter from 1 to 26 weeks."

// Publishes one class a week, at the same time by the studio's clock, and returns their ids.
export mutation publish(
  _: Staff,
  edit db: State,
  edit tx: Tx,
  details: Details,
  weeks: Weeks,
) -> List<Text> {
  claim state.keeps_promises(old db, db, tx.now)

  var series = List<class.Class>()
  for week in 0..weeks {
    day = details.day.plus_days(7 * week)
      else fail calls.invalid("That's too far ahead.", field: "day")
    series.push(class.scheduled(Details { ..details, day }, tx.now))
  }

  db.add_classes(edit tx, series)
}

// Any places that this adds go straight to the people who are waiting. A later start may put people
// back in time, for this class or to leave it.
export mutation update(
  _: Staff,
  edit db: State,
  edit tx: Tx,
  id: Text,
  change: Edit<Details>,
) -> Details {
  claim state.keeps_promises(old db, db, tx.now)
  claim if succeeds { db.classes.row(id)?.details == result }
  claim db.classes.differs_only_at((old db).classes, id)
  claim if succeeds {
    (old db).classes.row(id)?.details.day == result.day or class.is_within_a_year(result, tx.now)
  }

  claim state.edited_classes_are_in_order(old db, db, tx.now)
  claim state.only_moved_up(old db, db)  // The rules leave out the caller's own requests.

  saved = db.upcoming_class(id, tx.now).details
  details = change.over(saved)
  db.edit_class(id, saved, details, tx.now)
  db.fill_places(db.classes_to_fill_after([id]), tx.now)
  details
}

// Makes the same changes to the class and its later weeks, and returns how many of them now differ.
// It takes a LateEdit because a mutation that takes an Edit can only return what it saved.
export mutation update_weeks(
  _: Staff,
  edit db: State,
  edit tx: Tx,
  id: Text,
  change: LateEdit<Details>,
) -> Int {
  claim if succeeds { state.keeps_promises(old db, db, tx.now) }  // promises.stet says why.
  claim if succeeds {
    (old db).classes.row(id)?.details == change.was and db.classes.row(id)?.details == change.now
  }

  claim if change.now.day != change.was.day { fails }
  claim if succeeds {
    every other: Text {
      if other == id or (old db).is_later_week(other, change.was) {
        state.followed_edit(old db, db, other, change.was, change.now)
      } else {
        identical(db.classes.row(other), (old db).classes.row(other))
      }
    }
  }

  claim if succeeds {
    result == ([id] + (old db).all_later_weeks(change.was)).count(
      it => state.class_differs(old db, db, it)
    )
  }

  // Whatever counts as a later week, no class comes, goes or gets a new date, and none that's
  // earlier is touched.
  claim if succeeds {
    every other: Text {
      spec day = (old db).classes.row(other)?.details.day
      db.classes.row(other)?.details.day == day
        and if day is some(its_day) and its_day < change.was.day {
          identical(db.classes.row(other), (old db).classes.row(other))
        }
    }
  }

  // Nor is one that can't be told from another, such as the same class in a second room.
  claim if succeeds {
    every other: Text {
      if (old db).has_twin(other) {
        identical(db.classes.row(other), (old db).classes.row(other))
      }
    }
  }

  claim if succeeds { state.edited_classes_are_in_order(old db, db, tx.now) }
  claim state.only_moved_up(old db, db)

  saved = db.upcoming_class(id, tx.now).details
  Seen.of(change.was).check_unchanged(saved)
  if change.now.day != saved.day {
    fail calls.invalid("Change the date for one week at a time.", field: "day")
  }

  if later_weeks.first_shared_date(db, saved) is some(day) {
    fail calls.invalid(
      "There's more than one {saved.title} at this time on {day}. Change one week at a time."
    )
  }

  ids = [id] + later_weeks.of(db, saved)
  changed_count = later_weeks.edit_all(edit db, ids, saved, change.now, tx.now)

  // Who is in time depends on the new times, so nobody moves until every week has its own.
  to_fill = db.classes_to_fill_after(ids)
  prove every it: Text {
    if db.wastes_place(it, tx.now) { (old db).wastes_place(it, tx.now) or to_fill.has(it) }
  }

  db.fill_places(to_fill, tx.now)
  changed_count
}

export mutation remove(_: Staff, edit db: State, edit tx: Tx, seen: Seen<Label>) {
  claim state.keeps_promises(old db, db, tx.now)
  claim succeeds
    == ((old db).is_still_to_come(seen.value.id, tx.now)
      and (old db).headcount(seen.value.id) == 0
      and (old db).classes.row(seen.value.id)?.label(seen.value.id) == seen.value)
  claim if succeeds { db.classes.row(seen.value.id) is none }

  id = seen.value.id
  seen.check_unchanged(db.upcoming_class(id, tx.now).label(id))
  if db.places_taken(id) > 0 {
    fail calls.invalid(
      "Someone has a place in this class, so it can't be removed. You can move it or add a note."
    )
  }

  db.classes.remove(id)
}

export query zones_like(_: Staff, typed: Text) -> List<Text> {
  if class.ShortText.of(typed) is none { return [] }  // No zone's name is that long.

  var found = tzdata.names().filter(name => text_search.contains(name, typed.replace(" ", "_")))
  found.truncate(8)
  found
}
