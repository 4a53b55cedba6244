// What staff do to classes.
import calls { Edit, LateEdit, Seen }
import text_search
import tzdata
import server/backend { Staff, Tx }
import ./class { Details, Label }
import ./state { State }

pub type Weeks = Int where 1 <= it <= 26, "Enter from 1 to 26 weeks."

// Publishes one class a week, at the same time by the studio's clock, and returns their ids.
export mutation publish(
  _: Staff,
  edit db: State,
  edit tx: Tx,
  details: Details,
  weeks: Weeks,
) -> List<Text> {
  claim state.wastes_no_new_place(old db, db, tx.now)

  var series = List<class.Class>()
  for week in 0..weeks {
    day = details.day.plus_days(7 * week)
      else fail calls.invalid("That's too far ahead.", field: "day")
    series.push(class.scheduled(Details { ..details, day }, tx.now))
  }

  db.add_classes(edit tx, series)
}

// Any places that this adds go straight to the people who are waiting. A later start may put people
// back in time, for this class or to leave it.
export mutation update(
  _: Staff,
  edit db: State,
  edit tx: Tx,
  id: Text,
  change: Edit<Details>,
) -> Details {
  claim if succeeds { db.classes.row(id)?.details == result }
  claim if succeeds {
    (old db).classes.row(id)?.details.day == result.day or class.is_within_a_year(result, tx.now)
  }

  claim state.only_moved_up(old db, db)  // The rules leave out the caller's own requests.
  claim state.moved_in_turn(old db, db, tx.now) and state.left_no_place_open(old db, db, tx.now)
  claim state.all_had_notice(old db, db, tx.now) and state.wastes_no_new_place(old db, db, tx.now)

  saved = db.upcoming_class(id, tx.now).details
  details = change.over(saved)
  taken = db.places_taken(id)
  if details.places < taken {
    fail calls.invalid(
      "{taken} places are taken, and nobody can be made to give one up.",
      field: "places",
    )
  }

  db.classes.put(id, class.scheduled(details, tx.now, saved_day: saved.day))
  db.fill_places([id] + db.classes_awaited_from(id), tx.now)
  details
}

// Makes the same changes to the class and its later weeks, and returns how many of them now differ.
// It takes a LateEdit because a mutation that takes an Edit can only return what it saved.
export mutation update_weeks(
  _: Staff,
  edit db: State,
  edit tx: Tx,
  id: Text,
  change: LateEdit<Details>,
) -> Int {
  saved = db.upcoming_class(id, tx.now).details
  Seen.of(change.was).check_unchanged(saved)
  if change.now.day != saved.day {
    fail calls.invalid("Change the date for one week at a time.", field: "day")
  }

  ids = [id] + db.later_weeks(saved)
  var changed_count = 0
  for week_id in ids {
    week = db.upcoming_class(week_id, tx.now).details
    details = week.with_changes(saved, change.now)
    taken = db.places_taken(week_id)
    if details.places < taken {
      fail calls.invalid(
        "{taken} places are taken on {week.day}, and nobody can be made to give one up.",
        field: "places",
      )
    }

    db.classes.put(week_id, class.scheduled(details, tx.now, saved_day: week.day))
    if details != week { changed_count += 1 }
  }

  // Who is in time depends on the new times, so nobody moves until every week has its own.
  db.fill_places(ids + ids.flat_map(week_id => db.classes_awaited_from(week_id)), tx.now)
  changed_count
}

export mutation remove(_: Staff, edit db: State, edit tx: Tx, seen: Seen<Label>) {
  claim succeeds
    == ((old db).is_still_to_come(seen.value.id, tx.now)
      and (old db).headcount(seen.value.id) == 0
      and (old db).classes.row(seen.value.id)?.label(seen.value.id) == seen.value)
  claim if succeeds { db.classes.row(seen.value.id) is none }

  id = seen.value.id
  seen.check_unchanged(db.upcoming_class(id, tx.now).label(id))
  if db.places_taken(id) > 0 {
    fail calls.invalid(
      "Someone has a place in this class, so it can't be removed. You can move it or add a note."
    )
  }

  db.classes.remove(id)
}

export query zones_like(_: Staff, typed: Text) -> List<Text> {
  if class.ShortText.of(typed) is none { return [] }  // No zone's name is that long.

  var found = tzdata.names().filter(name => text_search.contains(name, typed.replace(" ", "_")))
  found.truncate(8)
  found
}
