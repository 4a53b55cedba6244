// What actions promise about who is moved. Like fairness.stet, this is only for claims.
part of state

// Each request that has a new place is an enabled member's and fits in its class, and no earlier
// one is waiting for that.
pub spec fn moved_in_turn(before: State, after: State, now: Moment) -> Bool {
  every id: Text {
    if after.place_of(id) is some(class_id) and before.place_of(id) != class_id {
      not after.has_disabled_member(id) and after.is_within_limit(class_id) and every other: Text {
        if after.waits_for(other, class_id, now) { id < other }
      }
    }
  }
}

// Nobody has joined or left a class that has started.
pub spec fn moved_in_time(before: State, after: State, now: Moment) -> Bool {
  every id: Text {
    if before.place_of(id) != after.place_of(id) {
      (if before.place_of(id) is some(left) { before.is_still_to_come(left, now) })
        and if after.place_of(id) is some(joined) { after.is_still_to_come(joined, now) }
    }
  }
}

pub spec fn all_had_notice(before: State, after: State, now: Moment) -> Bool {
  every id: Text { had_notice(before, after, id, now) }
}

// The same, for every request but this one, whoever they belong to.
pub spec fn others_had_notice(before: State, after: State, request_id: Text, now: Moment) -> Bool {
  every id: Text { id == request_id or had_notice(before, after, id, now) }
}

// If the request has moved, neither the class that it left nor the one that it joined starts in its
// notice period or less.
spec fn had_notice(before: State, after: State, request_id: Text, now: Moment) -> Bool {
  if before.requests.row(request_id) is some(previous)
      and after.requests.row(request_id) is some(current)
      and previous.place() != current.place() {
    (if previous.place() is some(left) { after.starts_after(left, current.notice_hours, now) })
      and if current.place() is some(joined) {
        after.starts_after(joined, current.notice_hours, now)
      }
  }
}

// No class that someone has left has a place open while someone is waiting for it.
spec fn released_places_are_filled(before: State, after: State, now: Moment) -> Bool {
  every mover: Text {
    if before.place_of(mover) is some(left) and after.place_of(mover) != left {
      not after.wastes_place(left, now)
    }
  }
}

// Nor has any class whose list someone has joined.
pub spec fn left_no_place_open(before: State, after: State, now: Moment) -> Bool {
  released_places_are_filled(before, after, now) and every id: Text {
    if after.requests.row(id) is some(request) {
      every class_id: Text {
        if request.prefers(class_id) and before.requests.row(id)?.prefers(class_id) != true {
          not after.wastes_place(class_id, now)
        }
      }
    }
  }
}

// Any class that has a place open while someone is waiting for it was like that already.
pub spec fn wastes_no_new_place(before: State, after: State, now: Moment) -> Bool {
  every class_id: Text {
    if after.wastes_place(class_id, now) { before.wastes_place(class_id, now) }
  }
}
