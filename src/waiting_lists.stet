// The waiting lists, and the chain of moves that an open place sets off. A list isn't saved, but is
// worked out from the requests, so the two can't disagree.
part of state

pub fn State.places_taken(self, class_id: Str) -> Int {
  claim result == min(@headcount(class_id), 1 << 50)  // The store counts no higher.

  @requests.count_by(it => it.place, class_id)
}

// The ids of the requests that are waiting for a class, with the earliest first.
pub fn State.waiting_list(self, class_id: Str, now: Moment) -> List<Text> {
  claim identical(result, @queue(class_id, now))
  claim every id: Text { result.has(id) == @waits_for(id, class_id, now) }
  claim every i in 0..result.size {
    every j in i + 1..result.size { result[i] < result[j] }
  }

  starts = @classes.get(class_id)?.starts
  hopeful = @requests.all_with_key(it => it.awaited, class_id).keys()
  prove hopeful.all_distinct(id => id)
  waiting = hopeful.filter(id => @timing_at(id, starts, now) is :in_time).sorted()
  prove waiting.all_distinct(id => id)
  prove every id: Text { waiting.has(id) == @waits_for(id, class_id, now) }
  prove every id: Text {
    @queue(class_id, now).has(id) == @waits_for(id, class_id, now)
  }

  proof same_members_sorted(waiting, @queue(class_id, now), (a, b) => a < b)
  waiting
}

// The ids of those that are too late for it, with the earliest first.
pub fn State.too_late_list(self, class_id: Str, now: Moment) -> List<Text> {
  claim every id: Text { result.has(id) == @is_too_late(id, class_id, now) }
  claim every i in 0..result.size {
    every j in i + 1..result.size { result[i] < result[j] }
  }

  starts = @classes.get(class_id)?.starts
  hopeful = @requests.all_with_key(it => it.awaited, class_id).keys()
  prove hopeful.all_distinct(id => id)
  late = hopeful.filter(id => @timing_at(id, starts, now) is :too_late).sorted()
  prove late.all_distinct(id => id)
  late
}

// It's `out` if the request has no use for a place in the class, whatever its notice period.
pub type Timing = in_time | too_late | out

pub fn State.timing(self, request_id: Str, class_id: Str, now: Moment) -> Timing {
  claim (result is :in_time) == @waits_for(request_id, class_id, now)
  claim (result is :too_late) == @is_too_late(request_id, class_id, now)

  if @requests.get(request_id)?.prefers(class_id) != true { return :out }
  @timing_at(request_id, @classes.get(class_id)?.starts, now)
}

// The same, for a class that the request prefers. `starts` is none if that has been removed.
fn State.timing_at(self, request_id: Str, starts: Moment?, now: Moment) -> Timing {
  request = @requests.get(request_id) else return :out
  var soonest = starts else return :out
  if request.place() is some(held) {
    held_starts = @classes.get(held)?.starts else return :out
    soonest = min(soonest, held_starts)
  }

  if soonest <= now or @disabled.has(request.member_id) { return :out }
  if is_short_notice(soonest, request.notice_hours, now) { :too_late } else { :in_time }
}

fn State.has_room(self, class_id: Str, now: Moment) -> Bool {
  claim result == @has_open_place(class_id, now)

  class = @classes.get(class_id) else return false
  now < class.starts and @places_taken(class_id) < class.details.places
}

// The request that a class's open place goes to. It's none if there's no place, or nobody wants it.
fn State.next_in_line(self, class_id: Str, now: Moment) -> Text? {
  claim (result is not none) == @wastes_place(class_id, now)
  claim if result is some(id) {
    @waits_for(id, class_id, now) and every other: Text {
      if @waits_for(other, class_id, now) { id <= other }
    }
  }

  if not @has_room(class_id, now) { return none }
  @waiting_list(class_id, now).first()
}

// It has an open place that nobody is waiting for, so whoever is too late for it may take that.
pub fn State.has_spare_place(self, class_id: Str, now: Moment) -> Bool {
  claim result == (@has_open_place(class_id, now) and not @wastes_place(class_id, now))

  @has_room(class_id, now) and @next_in_line(class_id, now) is none
}

// The classes that the people in this one would rather be in, each just once.
fn State.classes_awaited_from(self, class_id: Str) -> List<Text> {
  claim every id: Text {
    if @requests.row(id) is some(request) and request.place() == class_id {
      every better: Text {
        if request.prefers(better) { result.has(better) }
      }
    }
  }

  placed = @requests.all_with_key(it => it.place, class_id).values()
  Set.of(placed.flat_map(request => request.awaited())).into_list()
}

// The edited classes, and those that the people in them would rather be in.
pub fn State.classes_to_fill_after(self, edited: [Text]) -> List<Text> {
  claim every class_id in edited { result.has(class_id) }
  claim every id: Text {
    if @requests.row(id) is some(request) and request.place() is some(held) and edited.has(held) {
      every better: Text {
        if request.prefers(better) { result.has(better) }
      }
    }
  }

  var class_ids: List<Text> = edited
  for done, class_id in edited {
    invariant every it in edited { class_ids.has(it) }
    invariant every id: Text {
      if @requests.row(id) is some(request)
          and request.place() is some(held)
          and edited[..done].has(held) {
        every better: Text {
          if request.prefers(better) { class_ids.has(better) }
        }
      }
    }

    class_ids += @classes_awaited_from(class_id)
  }

  class_ids
}

// Each class in which a change may have opened a place, or altered who is waiting or too late.
fn classes_affected(before: State, after: State) -> List<Text> {
  var class_ids = List<Text>()
  _ = after.requests.all_changes(before.requests, (_, old_request, new_request) => {
    if (old_request else new_request) is some(request) { class_ids += request.choices }
    true
  })

  _ = after.classes.all_changes(before.classes, (id, _, _) => {
    class_ids += [id] + after.classes_awaited_from(id)
    true
  })

  _ = after.disabled.all_changes(before.disabled, (member_id, _, _) => {
    theirs = after.requests.all_with_key(it => it.member, member_id).values()
    class_ids += theirs.flat_map(request => request.awaited())
    true
  })

  Set.of(class_ids).into_list()
}

// Moves a request up to an open place, and returns the class that it has left, if any.
fn State.promote(edit self, request_id: Str, class_id: Str, now: Moment) -> Text? {
  proved require @has_open_place(class_id, now) and @waits_for(request_id, class_id, now)
  claim result == (old self).place_of(request_id)
  claim 0 <= @total_turns() < (old self).total_turns()
  claim @place_of(request_id) == class_id and not @waits_for(request_id, class_id, now)
  claim @requests.differs_only_at(old @requests, request_id) and only_moved_up(old self, self)
  claim all_had_notice(old self, self, now)
  claim every id: Text {
    if (old self).is_within_limit(id) { @is_within_limit(id) }
  }

  claim every id: Text {
    every other: Text {
      if @waits_for(other, id, now) { (old self).waits_for(other, id, now) }
    }
  }

  claim every id: Text {
    if @wastes_place(id, now) { (old self).wastes_place(id, now) or result == id }
  }

  var request = @requests.get(request_id) else panic("a request that's waiting exists")
  released = request.place()
  request.awaited_count =
    request.choices.find(class_id) else panic("it waits for one of its choices")
  @requests.put(request_id, request)
  released
}

// Gives out the open places in these classes, and then each place that's released by doing so,
// until there's none that anyone wants.
pub fn State.fill_places(edit self, class_ids: [Text], now: Moment) {
  claim keeps_promises(old self, self, now)
  claim only_moved_up(old self, self)
  claim every id: Text {
    if (old self).is_within_limit(id) { @is_within_limit(id) }
  }

  claim every id in class_ids { not @wastes_place(id, now) }

  var vacancies: List<Text> = class_ids
  while not vacancies.is_empty() {
    invariant only_moved_up(old self, self)
    invariant moved_in_turn(old self, self, now)
    invariant moved_in_time(old self, self, now)
    invariant all_had_notice(old self, self, now)
    invariant every id: Text {
      if @wastes_place(id, now) { vacancies.has(id) or (old self).wastes_place(id, now) }
    }

    invariant every id: Text {
      if (old self).is_within_limit(id) { @is_within_limit(id) }
    }

    invariant every id in class_ids { vacancies.has(id) or not @wastes_place(id, now) }
    invariant every mover: Text {
      if (old self).place_of(mover) is some(left) and @place_of(mover) != left {
        vacancies.has(left) or not @wastes_place(left, now)
      }
    }

    // Each move leaves someone with fewer classes to wait for, so the chain ends.
    decreases (@total_turns(), vacancies.size)

    class_id = copy vacancies[0]
    if @next_in_line(class_id, now) is some(request_id) {
      if @promote(request_id, class_id, now) is some(released) { vacancies.push(released) }
    } else {
      _ = vacancies.remove(0)
    }
  }
}
