// What a change did, in the words that particular actions' claims use. promises.stet has what they
// all claim. Like fairness.stet, this is only for claims.
part of state

// ## To requests

// No request has come or gone, and each has stayed where it was or moved up its own ranking.
pub spec fn only_moved_up(before: State, after: State) -> Bool {
  every id: Text {
    stayed_or_moved_up(before.requests.row(id), after.requests.row(id))
  }
}

// The same, for every request but this one, whoever they belong to.
pub spec fn others_only_moved_up(before: State, after: State, request_id: Text) -> Bool {
  every id: Text {
    id == request_id or stayed_or_moved_up(before.requests.row(id), after.requests.row(id))
  }
}

pub spec fn stayed_or_moved_up(before: Request?, after: Request?) -> Bool {
  match (before, after) {
    (some(previous), some(current)) => current.member_id == previous.member_id
      and identical(current.choices, previous.choices)
      and identical(current.lapsed, previous.lapsed)
      and current.notice_hours == previous.notice_hours
      and current.awaited_count <= previous.awaited_count
      and if current.place() is some(held) { previous.holds_or_prefers(held) }
    (none, none) => true
    else => false
  }
}

// The request is in that class, or in one that it ranks higher still and has had notice of.
pub spec fn took_or_bettered(
  before: State,
  after: State,
  request_id: Text,
  class_id: Text,
  now: Moment,
) -> Bool {
  before.requests.row(request_id)?.choices.find(class_id) is some(rank)
    and after.requests.row(request_id) is some(current)
    and current.awaited_count <= rank
    and (current.place() == class_id or got_no_short_notice_place(before, after, request_id, now))
}

// If the request has a new place, that starts in more than its notice period.
pub spec fn got_no_short_notice_place(
  before: State,
  after: State,
  request_id: Text,
  now: Moment,
) -> Bool {
  if after.requests.row(request_id) is some(current)
      and current.place() is some(joined)
      and before.place_of(request_id) != joined {
    after.starts_after(joined, current.notice_hours, now)
  }
}

// No request that was there before holds or prefers a class that it didn't.
pub spec fn gained_no_choices(before: State, after: State) -> Bool {
  every id: Text {
    if before.requests.row(id) is some(previous) and after.requests.row(id) is some(current) {
      (if current.place() is some(held) { previous.holds_or_prefers(held) })
        and every class_id: Text {
          if current.prefers(class_id) { previous.prefers(class_id) }
        }
    }
  }
}

// The request is this member's, and is over. It has kept its place and ranking, and gained no turn.
spec fn only_dropped_lapsed_turns(
  before: State,
  after: State,
  request_id: Text,
  member_id: Text,
  now: Moment,
) -> Bool {
  before.requests.row(request_id) is some(previous)
    and after.requests.row(request_id) is some(current)
    and previous.member_id == member_id
    and current.member_id == member_id
    and previous.place() is some(held)
    and not before.is_still_to_come(held, now)
    and current.place() == held
    and identical(current.choices, previous.choices)
    and every id: Text {
      if current.prefers(id) { previous.prefers(id) }
    }
}

// ## To classes

// Each class is as it was, or else it's new and still to come, with nobody in it or waiting for it.
spec fn only_added_empty_classes(before: State, after: State, now: Moment) -> Bool {
  every id: Text {
    identical(after.classes.row(id), before.classes.row(id))
      or (before.classes.row(id) is none
        and after.is_still_to_come(id, now)
        and after.headcount(id) == 0
        and every other: Text { not after.waits_for(other, id, now) })
  }
}

// The class has each detail that differs between `was` and `edited`. It has kept its date and the
// rest.
pub spec fn followed_edit(
  before: State,
  after: State,
  class_id: Text,
  was: Details,
  edited: Details,
) -> Bool {
  own = before.classes.row(class_id)?.details else return false
  Details { title, instructor, room, day, time: clock, zone, minutes, places, note } =
    after.classes.row(class_id)?.details else return false
  day == own.day
    and title == (if edited.title != was.title { edited.title } else { own.title })
    and instructor
      == (if edited.instructor != was.instructor { edited.instructor } else { own.instructor })
    and room == (if edited.room != was.room { edited.room } else { own.room })
    and clock == (if edited.time != was.time { edited.time } else { own.time })
    and zone == (if edited.zone != was.zone { edited.zone } else { own.zone })
    and minutes == (if edited.minutes != was.minutes { edited.minutes } else { own.minutes })
    and places == (if edited.places != was.places { edited.places } else { own.places })
    and note == (if edited.note != was.note { edited.note } else { own.note })
}

pub spec fn class_differs(before: State, after: State, class_id: Text) -> Bool {
  before.classes.row(class_id)?.details != after.classes.row(class_id)?.details
}

// Only these classes may have changed. Each was still to come and still is, and has room for its
// people.
pub spec fn only_edited(before: State, after: State, class_ids: [Text], now: Moment) -> Bool {
  identical(after, State { ..before, classes: after.classes }) and every id: Text {
    if class_ids.has(id) {
      before.is_still_to_come(id, now)
        and after.is_still_to_come(id, now)
        and after.is_within_limit(id)
    } else {
      identical(after.classes.row(id), before.classes.row(id))
    }
  }
}

// The same is true of any class that has changed, and nobody is waiting for an open place in it.
pub spec fn edited_classes_are_in_order(before: State, after: State, now: Moment) -> Bool {
  every id: Text {
    identical(after.classes.row(id), before.classes.row(id))
      or (before.is_still_to_come(id, now)
        and after.is_still_to_come(id, now)
        and after.is_within_limit(id)
        and not after.wastes_place(id, now))
  }
}
