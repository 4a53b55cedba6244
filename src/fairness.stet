// What the brief's words mean at one moment. The server's claims are written in these terms, and in
// those of fair_changes.stet and promises.stet. None of the three is ever run, and they're kept
// apart from the code so that one slip can't change both.
part of state

// ## Classes

pub spec fn State.is_still_to_come(self, class_id: Text, now: Moment) -> Bool {
  @classes.row(class_id) is some(class) and now < class.starts
}

// The class starts in more than this many hours.
pub spec fn State.starts_after(self, class_id: Text, hours: Int, now: Moment) -> Bool {
  @classes.row(class_id) is some(class)
    and class.starts.micros() - now.micros() > hours * 3_600_000_000
}

pub spec fn State.headcount(self, class_id: Text) -> Int {
  @requests.rows_with(it => it.place, class_id).size()
}

// A class that doesn't exist has no places.
spec fn State.is_within_limit(self, class_id: Text) -> Bool {
  @headcount(class_id) <= (@classes.row(class_id)?.details.places else 0)
}

spec fn State.has_open_place(self, class_id: Text, now: Moment) -> Bool {
  @classes.row(class_id) is some(class)
    and now < class.starts
    and @headcount(class_id) < class.details.places
}

// ## Requests

// This lets other modules' claims read the table, which their code can't.
pub spec fn State.saved_request(self, id: Text) -> Request? { @requests.row(id) }

pub spec fn State.place_of(self, request_id: Text) -> Text? { @requests.row(request_id)?.place() }

// It isn't in a class that has started, and it has a place or a turn in one that's still to come.
spec fn State.is_still_open(self, request: Request, now: Moment) -> Bool {
  (if request.place() is some(held) { @is_still_to_come(held, now) })
    and any id in request.choices { request.holds_or_prefers(id) and @is_still_to_come(id, now) }
}

// The request prefers the class to what it holds, and the class that it holds hasn't started.
pub spec fn State.has_turn(self, request_id: Text, class_id: Text, now: Moment) -> Bool {
  @requests.row(request_id) is some(request)
    and request.prefers(class_id)
    and if request.place() is some(held) {
      @classes.row(held) is some(class) and now < class.starts
    }
}

spec fn State.total_turns(self) -> Int { @requests.sum(request => request.awaited_count) }

pub spec fn State.is_disabled(self, member_id: Text) -> Bool {
  @disabled.row(member_id) is not none
}

spec fn State.has_disabled_member(self, request_id: Text) -> Bool {
  @requests.row(request_id) is some(request) and @is_disabled(request.member_id)
}

// ## Waiting, and being too late

// It has a turn, and its member could use the place.
spec fn State.could_use(self, request_id: Text, class_id: Text, now: Moment) -> Bool {
  @has_turn(request_id, class_id, now)
    and not @has_disabled_member(request_id)
    and @is_still_to_come(class_id, now)
}

// Neither the class nor the one that the request holds starts in its notice period or less.
spec fn State.leaves_notice(self, request_id: Text, class_id: Text, now: Moment) -> Bool {
  @requests.row(request_id) is some(request)
    and @starts_after(class_id, request.notice_hours, now)
    and if request.place() is some(held) { @starts_after(held, request.notice_hours, now) }
}

pub spec fn State.waits_for(self, request_id: Text, class_id: Text, now: Moment) -> Bool {
  @could_use(request_id, class_id, now) and @leaves_notice(request_id, class_id, now)
}

pub spec fn State.is_too_late(self, request_id: Text, class_id: Text, now: Moment) -> Bool {
  @could_use(request_id, class_id, now) and not @leaves_notice(request_id, class_id, now)
}

spec fn State.member_waits_for(self, member_id: Text, class_id: Text, now: Moment) -> Bool {
  any id: Text {
    @requests.row(id)?.member_id == member_id and @waits_for(id, class_id, now)
  }
}

// The ids of all the requests that wait for a class, with the earliest first.
pub spec fn State.queue(self, class_id: Text, now: Moment) -> [Text] {
  claim every i in 0..result.size {
    every j in i + 1..result.size { result[i] < result[j] }
  }

  @requests.entries().map(entry => entry.0).filter(id => @waits_for(id, class_id, now))
}

// ## Open places

// It has an open place while someone is waiting for it.
pub spec fn State.wastes_place(self, class_id: Text, now: Moment) -> Bool {
  @has_open_place(class_id, now) and any id: Text { @waits_for(id, class_id, now) }
}

// No class that this member is waiting for has an open place.
pub spec fn State.waits_only_for_full_classes(self, member_id: Text, now: Moment) -> Bool {
  every class_id: Text {
    if @member_waits_for(member_id, class_id, now) { not @wastes_place(class_id, now) }
  }
}

// No class that it ranks above its place has room, unless its member is disabled.
pub spec fn State.got_best_with_room(self, request_id: Text, now: Moment) -> Bool {
  @requests.row(request_id) is some(request)
    and (@has_disabled_member(request_id)
      or every id in request.ranked_higher() { not @has_open_place(id, now) })
}

// ## What a member may do

pub spec fn State.may_change(self, member_id: Text, request_id: Text, now: Moment) -> Bool {
  @requests.row(request_id) is some(request)
    and request.member_id == member_id
    and @is_still_open(request, now)
}

pub spec fn State.may_drop(
  self,
  member_id: Text,
  request_id: Text,
  class_id: Text,
  now: Moment,
) -> Bool {
  @may_change(member_id, request_id, now)
    and (@place_of(request_id) == class_id or @has_turn(request_id, class_id, now))
}

// It's too late for the class, which has an open place that nobody is waiting for.
pub spec fn State.can_take(self, request_id: Text, class_id: Text, now: Moment) -> Bool {
  @is_too_late(request_id, class_id, now)
    and @has_open_place(class_id, now)
    and every other: Text { not @waits_for(other, class_id, now) }
}

// The class hasn't started, and the member has neither a place in it nor a turn on its list.
spec fn State.may_ask_for(self, member_id: Text, class_id: Text, now: Moment) -> Bool {
  @classes.row(class_id) is some(class) and now < class.starts and every id: Text {
    if @requests.row(id)?.member_id == member_id {
      @place_of(id) != class_id and not @has_turn(id, class_id, now)
    }
  }
}

pub spec fn State.may_rank(self, member_id: Text, choices: [Text], now: Moment) -> Bool {
  every rank, id in choices {
    not choices[..rank].has(id) and @may_ask_for(member_id, id, now)
  }
}

pub spec fn State.open_requests(self, member_id: Text, now: Moment) -> [Text] {
  @requests.entries().map(entry => entry.0).filter(id => @may_change(member_id, id, now))
}

pub spec fn State.may_request(self, member_id: Text, choices: [Text], now: Moment) -> Bool {
  @open_requests(member_id, now).size < 20 and @may_rank(member_id, choices, now)
}

// ## Rankings, and doubling up

// No request ranks a class twice.
spec fn State.is_valid(self) -> Bool {
  every id: Text {
    if @requests.row(id) is some(request) { request.has_different_choices() }
  }
}

// These are two requests of one member's, and each has a place in the class or a turn on its list.
spec fn State.overlap(self, first_id: Text, second_id: Text, class_id: Text) -> Bool {
  first_id != second_id
    and @requests.row(first_id) is some(first)
    and @requests.row(second_id) is some(second)
    and first.member_id == second.member_id
    and (first.place() == class_id or first.prefers(class_id))
    and (second.place() == class_id or second.prefers(class_id))
}

pub spec fn State.stands_alone(self, request_id: Text) -> Bool {
  every other: Text {
    every class_id: Text { not @overlap(request_id, other, class_id) }
  }
}

spec fn State.has_no_doubles(self) -> Bool {
  every id: Text { @stands_alone(id) }
}

// If the request is this member's, it prefers none of these classes.
spec fn State.is_off_lists(self, request_id: Text, member_id: Text, class_ids: [Text]) -> Bool {
  if @requests.row(request_id) is some(request) and request.member_id == member_id {
    every id in class_ids { not request.prefers(id) }
  }
}

pub proof fn new_state_is_valid() { claim State {}.is_valid() and State {}.has_no_doubles() }

// ## Later weeks

// The class is on a later date than `first`, and has its name, weekday, time and time zone.
pub spec fn State.is_later_week(self, class_id: Text, first: Details) -> Bool {
  @classes.row(class_id)?.details is some(week)
    and first.day < week.day
    and week.title == first.title
    and week.day.weekday() == first.day.weekday()
    and week.time == first.time
    and week.zone == first.zone
}

pub spec fn State.all_later_weeks(self, first: Details) -> [Text] {
  claim every i in 0..result.size {
    every j in i + 1..result.size { result[i] < result[j] }
  }

  @classes.entries().map(entry => entry.0).filter(id => @is_later_week(id, first))
}

// It's a later week, or else it has the name, date, time and time zone of `first`.
pub spec fn State.is_week_from(self, class_id: Text, first: Details) -> Bool {
  @is_later_week(class_id, first)
    or (@classes.row(class_id)?.details is some(week) and are_at_once(week, first))
}

spec fn are_at_once(a: Details, b: Details) -> Bool {
  a.title == b.title and a.day == b.day and a.time == b.time and a.zone == b.zone
}

// Another class has its name, date, time and time zone.
pub spec fn State.has_twin(self, class_id: Text) -> Bool {
  @classes.row(class_id)?.details is some(own) and any other_id: Text {
    other_id != class_id
      and @classes.row(other_id)?.details is some(other)
      and are_at_once(other, own)
  }
}
