// What every action promises. Like fairness.stet, this is only for claims.
//
// Each mutation that can change a class, a request or who is disabled claims `keeps_promises`,
// whether it succeeds or not. There are three exceptions:
// - `requests.drop_choice` and `requests.take_place` claim `keeps_promises_to_others`. A member may
//   give up a place, or take one, within their own notice period. Each has another claim that says
//   where that member can end up.
// - `classes.update_weeks` claims it only if it succeeds. One week may be refused when those before
//   it have been edited, and their places not yet filled. The store then discards the whole change.
//
// A step of an action, such as `promote`, claims just the promises that the action needs of it.
part of state

pub spec fn keeps_promises(before: State, after: State, now: Moment) -> Bool {
  moved_in_turn(before, after, now)
    and moved_in_time(before, after, now)
    and all_had_notice(before, after, now)
    and left_no_place_open(before, after, now)
    and wastes_no_new_place(before, after, now)
}

// The same, except that this one request may be moved within its notice period.
pub spec fn keeps_promises_to_others(
  before: State,
  after: State,
  request_id: Text,
  now: Moment,
) -> Bool {
  moved_in_turn(before, after, now)
    and moved_in_time(before, after, now)
    and others_had_notice(before, after, request_id, now)
    and left_no_place_open(before, after, now)
    and wastes_no_new_place(before, after, now)
}

// ## Who is moved

// Each request that has a new place is an enabled member's and fits in its class, and no earlier
// one is waiting for that.
spec fn moved_in_turn(before: State, after: State, now: Moment) -> Bool {
  every id: Text {
    if after.place_of(id) is some(class_id) and before.place_of(id) != class_id {
      not after.has_disabled_member(id) and after.is_within_limit(class_id) and every other: Text {
        if after.waits_for(other, class_id, now) { id < other }
      }
    }
  }
}

// Nobody has joined or left a class that has started.
spec fn moved_in_time(before: State, after: State, now: Moment) -> Bool {
  every id: Text {
    if before.place_of(id) != after.place_of(id) {
      (if before.place_of(id) is some(left) { before.is_still_to_come(left, now) })
        and if after.place_of(id) is some(joined) { after.is_still_to_come(joined, now) }
    }
  }
}

spec fn all_had_notice(before: State, after: State, now: Moment) -> Bool {
  every id: Text { had_notice(before, after, id, now) }
}

// The same, for every request but this one, whoever they belong to.
spec fn others_had_notice(before: State, after: State, request_id: Text, now: Moment) -> Bool {
  every id: Text { id == request_id or had_notice(before, after, id, now) }
}

// If the request has moved, neither the class that it left nor the one that it joined starts in its
// notice period or less.
spec fn had_notice(before: State, after: State, request_id: Text, now: Moment) -> Bool {
  if before.requests.row(request_id) is some(previous)
      and after.requests.row(request_id) is some(current)
      and previous.place() != current.place() {
    (if previous.place() is some(left) { after.starts_after(left, current.notice_hours, now) })
      and if current.place() is some(joined) {
        after.starts_after(joined, current.notice_hours, now)
      }
  }
}

// ## Open places

// No class that someone has left has a place open while someone is waiting for it.
spec fn released_places_are_filled(before: State, after: State, now: Moment) -> Bool {
  every mover: Text {
    if before.place_of(mover) is some(left) and after.place_of(mover) != left {
      not after.wastes_place(left, now)
    }
  }
}

// Nor has any class whose list someone has joined.
spec fn left_no_place_open(before: State, after: State, now: Moment) -> Bool {
  released_places_are_filled(before, after, now) and every id: Text {
    if after.requests.row(id) is some(request) {
      every class_id: Text {
        if request.prefers(class_id) and before.requests.row(id)?.prefers(class_id) != true {
          not after.wastes_place(class_id, now)
        }
      }
    }
  }
}

// Any class that has a place open while someone is waiting for it was like that already.
spec fn wastes_no_new_place(before: State, after: State, now: Moment) -> Bool {
  every class_id: Text {
    if after.wastes_place(class_id, now) { before.wastes_place(class_id, now) }
  }
}
