// What the brief's words mean. The server's claims are written in these terms. None of
// this is ever run, and it's kept apart from the code so that one slip can't change both.
part of state

// No request ranks a class twice.
spec fn State.is_valid(self) -> Bool {
  every id: Text {
    if @requests.row(id) is some(request) { request.has_different_choices() }
  }
}

pub proof fn new_state_is_valid() { claim State {}.is_valid() and State {}.has_no_doubles() }

// This lets other modules' claims read the table, which their code can't.
pub spec fn State.saved_request(self, id: Text) -> Request? { @requests.row(id) }

pub spec fn State.place_of(self, request_id: Text) -> Text? { @requests.row(request_id)?.place() }

pub spec fn State.is_still_to_come(self, class_id: Text, now: Moment) -> Bool {
  @classes.row(class_id) is some(class) and now < class.starts
}

pub spec fn State.headcount(self, class_id: Text) -> Int {
  @requests.rows_with(it => it.place, class_id).size()
}

// A class that doesn't exist has no places.
spec fn State.is_within_limit(self, class_id: Text) -> Bool {
  @headcount(class_id) <= (@classes.row(class_id)?.details.places else 0)
}

spec fn State.has_open_place(self, class_id: Text, now: Moment) -> Bool {
  @classes.row(class_id) is some(class)
    and now < class.starts
    and @headcount(class_id) < class.details.places
}

// It isn't in a class that has started, and it has a place or a turn in one that's still to come.
spec fn State.is_still_open(self, request: Request, now: Moment) -> Bool {
  (if request.place() is some(held) { @is_still_to_come(held, now) })
    and any id in request.choices { request.holds_or_prefers(id) and @is_still_to_come(id, now) }
}

pub spec fn State.may_change(self, member_id: Text, request_id: Text, now: Moment) -> Bool {
  @requests.row(request_id) is some(request)
    and request.member_id == member_id
    and @is_still_open(request, now)
}

pub spec fn State.may_drop(
  self,
  member_id: Text,
  request_id: Text,
  class_id: Text,
  now: Moment,
) -> Bool {
  @may_change(member_id, request_id, now)
    and (@place_of(request_id) == class_id or @has_turn(request_id, class_id, now))
}

// The request prefers the class to what it holds, and the class that it holds hasn't started.
pub spec fn State.has_turn(self, request_id: Text, class_id: Text, now: Moment) -> Bool {
  @requests.row(request_id) is some(request)
    and request.prefers(class_id)
    and if request.place() is some(held) {
      @classes.row(held) is some(class) and now < class.starts
    }
}

pub spec fn State.is_disabled(self, member_id: Text) -> Bool {
  @disabled.row(member_id) is not none
}

// It has a turn, and its member could use the place.
spec fn State.could_use(self, request_id: Text, class_id: Text, now: Moment) -> Bool {
  @has_turn(request_id, class_id, now)
    and not @has_disabled_member(request_id)
    and @is_still_to_come(class_id, now)
}

// The class starts in more than this many hours.
pub spec fn State.starts_after(self, class_id: Text, hours: Int, now: Moment) -> Bool {
  @classes.row(class_id) is some(class)
    and class.starts.micros() - now.micros() > hours * 3_600_000_000
}

// Neither the class nor the one that the request holds starts in its notice period or less.
spec fn State.leaves_notice(self, request_id: Text, class_id: Text, now: Moment) -> Bool {
  @requests.row(request_id) is some(request)
    and @starts_after(class_id, request.notice_hours, now)
    and if request.place() is some(held) { @starts_after(held, request.notice_hours, now) }
}

pub spec fn State.waits_for(self, request_id: Text, class_id: Text, now: Moment) -> Bool {
  @could_use(request_id, class_id, now) and @leaves_notice(request_id, class_id, now)
}

pub spec fn State.is_too_late(self, request_id: Text, class_id: Text, now: Moment) -> Bool {
  @could_use(request_id, class_id, now) and not @leaves_notice(request_id, class_id, now)
}

spec fn State.has_disabled_member(self, request_id: Text) -> Bool {
  @requests.row(request_id) is some(request) and @is_disabled(request.member_id)
}

spec fn State.member_waits_for(self, member_id: Text, class_id: Text, now: Moment) -> Bool {
  any id: Text {
    @requests.row(id)?.member_id == member_id and @waits_for(id, class_id, now)
  }
}

// The ids of all the requests that wait for a class, with the earliest first.
pub spec fn State.queue(self, class_id: Text, now: Moment) -> [Text] {
  claim every i in 0..result.size {
    every j in i + 1..result.size { result[i] < result[j] }
  }

  @requests.entries().map(entry => entry.0).filter(id => @waits_for(id, class_id, now))
}

spec fn State.wastes_place(self, class_id: Text, now: Moment) -> Bool {
  @has_open_place(class_id, now) and any id: Text { @waits_for(id, class_id, now) }
}

// It's too late for the class, which has an open place that nobody is waiting for.
pub spec fn State.can_take(self, request_id: Text, class_id: Text, now: Moment) -> Bool {
  @is_too_late(request_id, class_id, now)
    and @has_open_place(class_id, now)
    and every other: Text { not @waits_for(other, class_id, now) }
}

// No class that it ranks above its place has room, unless its member is disabled.
pub spec fn State.got_best_with_room(self, request_id: Text, now: Moment) -> Bool {
  @requests.row(request_id) is some(request)
    and (@has_disabled_member(request_id)
      or every id in request.ranked_higher() { not @has_open_place(id, now) })
}

// The class hasn't started, and the member has neither a place in it nor a turn on its list.
spec fn State.may_ask_for(self, member_id: Text, class_id: Text, now: Moment) -> Bool {
  @classes.row(class_id) is some(class) and now < class.starts and every id: Text {
    if @requests.row(id)?.member_id == member_id {
      @place_of(id) != class_id and not @has_turn(id, class_id, now)
    }
  }
}

pub spec fn State.may_rank(self, member_id: Text, choices: [Text], now: Moment) -> Bool {
  every rank, id in choices {
    not choices[..rank].has(id) and @may_ask_for(member_id, id, now)
  }
}

pub spec fn State.open_requests(self, member_id: Text, now: Moment) -> [Text] {
  @requests.entries().map(entry => entry.0).filter(id => @may_change(member_id, id, now))
}

pub spec fn State.may_request(self, member_id: Text, choices: [Text], now: Moment) -> Bool {
  @open_requests(member_id, now).size < 20 and @may_rank(member_id, choices, now)
}

// These are two requests of one member's, and each has a place in the class or a turn on its list.
spec fn State.overlap(self, first_id: Text, second_id: Text, class_id: Text) -> Bool {
  first_id != second_id
    and @requests.row(first_id) is some(first)
    and @requests.row(second_id) is some(second)
    and first.member_id == second.member_id
    and (first.place() == class_id or first.prefers(class_id))
    and (second.place() == class_id or second.prefers(class_id))
}

pub spec fn State.stands_alone(self, request_id: Text) -> Bool {
  every other: Text {
    every class_id: Text { not @overlap(request_id, other, class_id) }
  }
}

spec fn State.has_no_doubles(self) -> Bool {
  every id: Text { @stands_alone(id) }
}

spec fn State.total_turns(self) -> Int { @requests.sum(request => request.awaited_count) }

// No request has come or gone, and each has stayed where it was or moved up its own ranking.
pub spec fn only_moved_up(before: State, after: State) -> Bool {
  every id: Text {
    stayed_or_moved_up(before.requests.row(id), after.requests.row(id))
  }
}

// The same, for every request but this one, whoever they belong to.
pub spec fn others_only_moved_up(before: State, after: State, request_id: Text) -> Bool {
  every id: Text {
    id == request_id or stayed_or_moved_up(before.requests.row(id), after.requests.row(id))
  }
}

pub spec fn stayed_or_moved_up(before: Request?, after: Request?) -> Bool {
  match (before, after) {
    (some(previous), some(current)) => current.member_id == previous.member_id
      and identical(current.choices, previous.choices)
      and identical(current.lapsed, previous.lapsed)
      and current.notice_hours == previous.notice_hours
      and current.awaited_count <= previous.awaited_count
      and if current.place() is some(held) { previous.holds_or_prefers(held) }
    (none, none) => true
    else => false
  }
}

// The request is in that class, or in one that it ranks higher still and has had notice of.
pub spec fn took_or_bettered(
  before: State,
  after: State,
  request_id: Text,
  class_id: Text,
  now: Moment,
) -> Bool {
  before.requests.row(request_id)?.choices.find(class_id) is some(rank)
    and after.requests.row(request_id) is some(current)
    and current.awaited_count <= rank
    and (current.place() == class_id or got_no_short_notice_place(before, after, request_id, now))
}

// No request that was there before holds or prefers a class that it didn't.
pub spec fn gained_no_choices(before: State, after: State) -> Bool {
  every id: Text {
    if before.requests.row(id) is some(previous) and after.requests.row(id) is some(current) {
      (if current.place() is some(held) { previous.holds_or_prefers(held) })
        and every class_id: Text {
          if current.prefers(class_id) { previous.prefers(class_id) }
        }
    }
  }
}

// The request is this member's, and is over. It has kept its place and ranking, and gained no turn.
spec fn only_dropped_lapsed_turns(
  before: State,
  after: State,
  request_id: Text,
  member_id: Text,
  now: Moment,
) -> Bool {
  before.requests.row(request_id) is some(previous)
    and after.requests.row(request_id) is some(current)
    and previous.member_id == member_id
    and current.member_id == member_id
    and previous.place() is some(held)
    and not before.is_still_to_come(held, now)
    and current.place() == held
    and identical(current.choices, previous.choices)
    and every id: Text {
      if current.prefers(id) { previous.prefers(id) }
    }
}

// If the request is this member's, it prefers none of these classes.
spec fn State.is_off_lists(self, request_id: Text, member_id: Text, class_ids: [Text]) -> Bool {
  if @requests.row(request_id) is some(request) and request.member_id == member_id {
    every id in class_ids { not request.prefers(id) }
  }
}

// Each request that has a new place is an enabled member's and fits in its class, and no earlier
// one is waiting for that.
pub spec fn moved_in_turn(before: State, after: State, now: Moment) -> Bool {
  every id: Text {
    if after.place_of(id) is some(class_id) and before.place_of(id) != class_id {
      not after.has_disabled_member(id) and after.is_within_limit(class_id) and every other: Text {
        if after.waits_for(other, class_id, now) { id < other }
      }
    }
  }
}

// No class that someone has left has a place open while someone is waiting for it.
spec fn released_places_are_filled(before: State, after: State, now: Moment) -> Bool {
  every mover: Text {
    if before.place_of(mover) is some(left) and after.place_of(mover) != left {
      not after.wastes_place(left, now)
    }
  }
}

// Nor has any class whose list someone has joined.
pub spec fn left_no_place_open(before: State, after: State, now: Moment) -> Bool {
  released_places_are_filled(before, after, now) and every id: Text {
    if after.requests.row(id) is some(request) {
      every class_id: Text {
        if request.prefers(class_id) and before.requests.row(id)?.prefers(class_id) != true {
          not after.wastes_place(class_id, now)
        }
      }
    }
  }
}

// Nor has any class that this member is waiting for.
pub spec fn State.wastes_no_place_for(self, member_id: Text, now: Moment) -> Bool {
  every class_id: Text {
    if @member_waits_for(member_id, class_id, now) { not @wastes_place(class_id, now) }
  }
}

// Any class that has a place open while someone is waiting for it was like that already.
pub spec fn wastes_no_new_place(before: State, after: State, now: Moment) -> Bool {
  every class_id: Text {
    if after.wastes_place(class_id, now) { before.wastes_place(class_id, now) }
  }
}

// If the request has moved, neither the class that it left nor the one that it joined starts in its
// notice period or less.
spec fn had_notice(before: State, after: State, request_id: Text, now: Moment) -> Bool {
  if before.requests.row(request_id) is some(previous)
      and after.requests.row(request_id) is some(current)
      and previous.place() != current.place() {
    (if previous.place() is some(left) { after.starts_after(left, current.notice_hours, now) })
      and if current.place() is some(joined) {
        after.starts_after(joined, current.notice_hours, now)
      }
  }
}

// If the request has a new place, that starts in more than its notice period.
pub spec fn got_no_short_notice_place(
  before: State,
  after: State,
  request_id: Text,
  now: Moment,
) -> Bool {
  if after.requests.row(request_id) is some(current)
      and current.place() is some(joined)
      and before.place_of(request_id) != joined {
    after.starts_after(joined, current.notice_hours, now)
  }
}

pub spec fn all_had_notice(before: State, after: State, now: Moment) -> Bool {
  every id: Text { had_notice(before, after, id, now) }
}

// The same, for every request but this one, whoever they belong to.
pub spec fn others_had_notice(before: State, after: State, request_id: Text, now: Moment) -> Bool {
  every id: Text { id == request_id or had_notice(before, after, id, now) }
}

// Nobody has joined or left a class that has started.
pub spec fn moved_in_time(before: State, after: State, now: Moment) -> Bool {
  every id: Text {
    if before.place_of(id) != after.place_of(id) {
      (if before.place_of(id) is some(left) { before.is_still_to_come(left, now) })
        and if after.place_of(id) is some(joined) { after.is_still_to_come(joined, now) }
    }
  }
}

// Each class is as it was, or else it's new and still to come, with nobody in it or waiting for it.
spec fn only_added_empty_classes(before: State, after: State, now: Moment) -> Bool {
  every id: Text {
    identical(after.classes.row(id), before.classes.row(id))
      or (before.classes.row(id) is none
        and after.is_still_to_come(id, now)
        and after.headcount(id) == 0
        and every other: Text { not after.waits_for(other, id, now) })
  }
}

// ## Later weeks

// The class is on a later date than `first`, and has its name, weekday, time and time zone.
pub spec fn State.is_later_week(self, class_id: Text, first: Details) -> Bool {
  @classes.row(class_id)?.details is some(week)
    and first.day < week.day
    and week.title == first.title
    and week.day.weekday() == first.day.weekday()
    and week.time == first.time
    and week.zone == first.zone
}

pub spec fn State.all_later_weeks(self, first: Details) -> [Text] {
  claim every i in 0..result.size {
    every j in i + 1..result.size { result[i] < result[j] }
  }

  @classes.entries().map(entry => entry.0).filter(id => @is_later_week(id, first))
}

// It's a later week, or else it has the name, date, time and time zone of `first`.
pub spec fn State.is_week_from(self, class_id: Text, first: Details) -> Bool {
  @is_later_week(class_id, first)
    or (@classes.row(class_id)?.details is some(week) and are_at_once(week, first))
}

spec fn are_at_once(a: Details, b: Details) -> Bool {
  a.title == b.title and a.day == b.day and a.time == b.time and a.zone == b.zone
}

// Another class has its name, date, time and time zone.
pub spec fn State.has_twin(self, class_id: Text) -> Bool {
  @classes.row(class_id)?.details is some(own) and any other_id: Text {
    other_id != class_id
      and @classes.row(other_id)?.details is some(other)
      and are_at_once(other, own)
  }
}

// The class has each detail that differs between `was` and `edited`. It has kept its date and the
// rest.
pub spec fn followed_edit(
  before: State,
  after: State,
  class_id: Text,
  was: Details,
  edited: Details,
) -> Bool {
  own = before.classes.row(class_id)?.details else return false
  Details { title, instructor, room, day, time: clock, zone, minutes, places, note } =
    after.classes.row(class_id)?.details else return false
  day == own.day
    and title == (if edited.title != was.title { edited.title } else { own.title })
    and instructor
      == (if edited.instructor != was.instructor { edited.instructor } else { own.instructor })
    and room == (if edited.room != was.room { edited.room } else { own.room })
    and clock == (if edited.time != was.time { edited.time } else { own.time })
    and zone == (if edited.zone != was.zone { edited.zone } else { own.zone })
    and minutes == (if edited.minutes != was.minutes { edited.minutes } else { own.minutes })
    and places == (if edited.places != was.places { edited.places } else { own.places })
    and note == (if edited.note != was.note { edited.note } else { own.note })
}

pub spec fn class_differs(before: State, after: State, class_id: Text) -> Bool {
  before.classes.row(class_id)?.details != after.classes.row(class_id)?.details
}

// Only these classes may have changed. Each was still to come and still is, and has room for its
// people.
pub spec fn only_edited(before: State, after: State, class_ids: [Text], now: Moment) -> Bool {
  identical(after, State { ..before, classes: after.classes }) and every id: Text {
    if class_ids.has(id) {
      before.is_still_to_come(id, now)
        and after.is_still_to_come(id, now)
        and after.is_within_limit(id)
    } else {
      identical(after.classes.row(id), before.classes.row(id))
    }
  }
}

// The same is true of any class that has changed, and nobody is waiting for an open place in it.
pub spec fn edited_classes_are_in_order(before: State, after: State, now: Moment) -> Bool {
  every id: Text {
    identical(after.classes.row(id), before.classes.row(id))
      or (before.is_still_to_come(id, now)
        and after.is_still_to_come(id, now)
        and after.is_within_limit(id)
        and not after.wastes_place(id, now))
  }
}
