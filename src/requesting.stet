// What a member can do to their own requests. Each change ends by filling the places that it opens.
part of state

const max_open_requests = 20
const not_in_request = "That class is no longer part of this request."

// A request is open until its class starts. With no place, it's open until all that it awaits have.
pub fn State.is_open(self, request: Request, now: Moment) -> Bool {
  claim result == @is_still_open(request, now)

  if request.place() is some(held) { return @is_upcoming(held, now) }
  request.choices.any(id => request.prefers(id) and @is_upcoming(id, now))
}

fn State.count_open_requests(self, member_id: Str, now: Moment) -> Int {
  claim result == @open_requests(member_id, now).size

  theirs = @requests.all_with_key(it => it.member, member_id).keys()
  prove theirs.all_distinct(id => id)
  open = theirs.filter(id => @requests.get(id) is some(request) and @is_open(request, now)).sorted()
  prove open.all_distinct(id => id)
  proof same_members_sorted(open, @open_requests(member_id, now), (a, b) => a < b)
  open.size
}

// Gives a new request its best choice that has room, and puts it at the back of the lists above
// that. Returns its id.
pub fn State.make_request(
  edit self,
  edit tx: saved_state.Tx,
  choices: Choices,
  notice_hours: NoticeHours,
) -> Text {
  claim keeps_promises(old self, self, tx.now)

  // The rules would all hold if every request were refused, so this says exactly which ones aren't.
  claim succeeds == (old self).may_request(tx.user_id, choices, tx.now)
  claim if succeeds {
    @requests.row(result) is some(saved)
      and saved.member_id == tx.user_id
      and saved.choices == choices
      and saved.notice_hours == notice_hours
      and (old @requests).row(result) is none
      and @stands_alone(result)
  }

  claim if succeeds {
    every id: Text {
      id == result
        or stayed_or_moved_up((old @requests).row(id), @requests.row(id))
        or only_dropped_lapsed_turns(old self, self, id, tx.user_id, tx.now)
    }
  }

  claim gained_no_choices(old self, self)
  claim if succeeds { @got_best_with_room(result, tx.now) }

  if @count_open_requests(tx.user_id, tx.now) >= max_open_requests {
    fail calls.invalid(
      "You can have up to {max_open_requests} open requests. Withdraw one, or wait until one is over."
    )
  }

  @check_choices(tx.user_id, choices, tx.now)
  @drop_lapsed_turns(tx.user_id, choices, tx.now)

  // If the clock has been set back, someone may be waiting for a class that has room.
  @fill_places(choices, tx.now)
  @add_request(edit tx, choices, notice_hours)
}

fn State.add_request(
  edit self,
  edit tx: saved_state.Tx,
  choices: Choices,
  notice_hours: NoticeHours,
) -> Text {
  proved require every class_id in choices { not @wastes_place(class_id, tx.now) }
  claim @requests.differs_only_at(old @requests, result) and (old @requests).row(result) is none
  claim @requests.row(result) is some(saved)
    and saved.member_id == tx.user_id
    and identical(saved.choices, choices)
    and saved.notice_hours == notice_hours

  claim every id: Text {
    if (old @requests).row(id) is not none { id < result }
  }

  claim every id: Text {
    if (old self).is_within_limit(id) { @is_within_limit(id) }
  }

  claim @got_best_with_room(result, tx.now) and wastes_no_new_place(old self, self, tx.now)
  claim moved_in_turn(old self, self, tx.now) and moved_in_time(old self, self, tx.now)

  // A proof doesn't know that a new id sorts last.
  id = tx.new_id()
  if not @requests.all().from(id).keys().is_empty() { panic("a new id is out of order") }

  is_enabled = not @disabled.has(tx.user_id)
  best = choices.find_where(class_id => is_enabled and @has_room(class_id, tx.now))
  awaited_count = best else choices.size
  @save_request(id, Request {
    member_id: tx.user_id,
    made_at: tx.now,
    choices,
    awaited_count,
    notice_hours,
  })

  id
}

fn State.check_choices(self, member_id: Str, choices: [Text], now: Moment) {
  claim succeeds == @may_rank(member_id, choices, now)

  theirs = @requests.all_with_key(it => it.member, member_id).values()
  for rank, id in choices {
    title = @upcoming_class(id, now).details.title
    if choices[..rank].has(id) { fail calls.invalid("You've chosen {title} twice.") }
    if theirs.any(other => other.holds_or_prefers(id) and @is_open(other, now)) {
      fail calls.invalid("{title} is already in one of your requests.")
    }
  }
}

// A request that's over no longer counts on its lists, but would again if the clock were set back.
// So it leaves those that its member is about to join again, or they could have two turns.
fn State.drop_lapsed_turns(edit self, member_id: Str, class_ids: [Text], now: Moment) {
  proved require @may_rank(member_id, class_ids, now)
  claim every id: Text {
    identical(@requests.row(id), (old @requests).row(id))
      or only_dropped_lapsed_turns(old self, self, id, member_id, now)
  }

  claim every id: Text { @is_off_lists(id, member_id, class_ids) }
  claim wastes_no_new_place(old self, self, now)

  theirs = @requests.all_with_key(it => it.member, member_id).keys()
  for done, request_id in theirs {
    invariant every id: Text {
      identical(@requests.row(id), (old @requests).row(id))
        or only_dropped_lapsed_turns(old self, self, id, member_id, now)
    }

    invariant every id in theirs[..done] { @is_off_lists(id, member_id, class_ids) }
    invariant wastes_no_new_place(old self, self, now)

    request = @requests.get(request_id) else panic("an index only has rows that exist")
    if class_ids.any(class_id => request.prefers(class_id)) {
      @save_request(request_id, request.off_lists(class_ids))
    }
  }
}

pub fn State.withdraw_request(edit self, tx: saved_state.Tx, id: Str) {
  claim keeps_promises(old self, self, tx.now)

  // The rules would all hold if nobody could ever withdraw, so this says exactly who can.
  claim succeeds == (old self).may_change(tx.user_id, id, tx.now)
  claim if succeeds { @requests.row(id) is none }
  claim others_only_moved_up(old self, self, id)

  request = @request_to_change(tx, id)
  @requests.remove(id)
  if request.place() is some(released) { @fill_places([released], tx.now) }
}

// Leaves one list, or gives up the place. The request keeps its turn on its other lists.
pub fn State.drop_choice(edit self, tx: saved_state.Tx, id: Str, class_id: Text) {
  claim keeps_promises_to_others(old self, self, id, tx.now)
  claim succeeds == (old self).may_drop(tx.user_id, id, class_id, tx.now)

  // `without` says what's left of it. Like any request, it may then be moved up.
  claim if succeeds and (old @requests).row(id) is some(saved) {
    stayed_or_moved_up(saved.without(class_id), @requests.row(id))
  }

  // Leaving a list never costs a member their place.
  claim if (old self).place_of(id) is some(held) and held != class_id { @place_of(id) is not none }
  claim others_only_moved_up(old self, self, id)
  claim got_no_short_notice_place(old self, self, id, tx.now)

  request = @request_to_change(tx, id)
  if not request.holds_or_prefers(class_id) { fail calls.invalid(not_in_request) }

  match request.without(class_id) {
    some(rest) => @save_request(id, rest)
    none => @requests.remove(id)
  }

  prove every other: Text {
    if @waits_for(id, other, tx.now) and not (old self).waits_for(id, other, tx.now) {
      request.place() == class_id and request.prefers(other)
    }
  }

  prove every other: Text {
    if @wastes_place(other, tx.now) and not (old self).wastes_place(other, tx.now) {
      request.place() == class_id and request.holds_or_prefers(other)
    }
  }

  // Without its place, it may be back in time for the classes above.
  @fill_places(
    if request.place() == class_id { [class_id] + request.awaited() } else { [class_id] },
    tx.now,
  )
}

pub fn State.set_notice_period(edit self, tx: saved_state.Tx, id: Str, notice_hours: NoticeHours) {
  claim keeps_promises(old self, self, tx.now)
  claim succeeds == (old self).may_change(tx.user_id, id, tx.now)

  // It keeps its ranking and its turns. Like any request, it may then be moved up.
  claim if succeeds and (old @requests).row(id) is some(saved) {
    stayed_or_moved_up(Request { ..saved, notice_hours }, @requests.row(id))
  }

  claim others_only_moved_up(old self, self, id)

  request = @request_to_change(tx, id)
  @save_request(id, Request { ..request, notice_hours })
  if notice_hours < request.notice_hours { @fill_places(request.awaited(), tx.now) }
}

// Moves a request to an open place that it's too late to be given.
pub fn State.take_place(edit self, tx: saved_state.Tx, id: Str, class_id: Text) {
  claim keeps_promises_to_others(old self, self, id, tx.now)
  claim succeeds
    == ((old self).may_change(tx.user_id, id, tx.now) and (old self).can_take(id, class_id, tx.now))
  claim if succeeds { took_or_bettered(old self, self, id, class_id, tx.now) }
  claim only_moved_up(old self, self)

  var request = @request_to_change(tx, id)
  _ = @upcoming_class(class_id, tx.now)
  if not request.prefers(class_id) { fail calls.invalid(not_in_request) }
  if @timing(id, class_id, tx.now) is not :too_late or not @has_spare_place(class_id, tx.now) {
    fail calls.invalid("That place has just been taken.")
  }

  released = request.place()
  request.awaited_count = request.choices.find(class_id) else panic("it prefers one of its choices")
  request.taken_late = class_id
  @save_request(id, request)

  // In its new place, it may be back in time for the classes above.
  var vacancies = request.awaited()
  if released is some(left) { vacancies.push(left) }
  @fill_places(vacancies, tx.now)
}

// This says which places a change to one request can leave open with someone waiting.
fn State.save_request(edit self, id: Str, request: Request) {
  claim identical(@requests.row(id), some(request)) and @requests.differs_only_at(old @requests, id)
  claim every now: Moment {
    every class_id: Text {
      if @wastes_place(class_id, now) {
        (old self).wastes_place(class_id, now)
          or ((old self).place_of(id) == class_id and request.place() != class_id)
          or (@waits_for(id, class_id, now) and not (old self).waits_for(id, class_id, now))
      }
    }
  }

  held = request.place() else {
    @requests.put(id, request)
    return
  }

  // A proof doesn't know that an index still counts a row that's saved again.
  taken = @places_taken(held)
  @requests.put(id, request)
  if @places_taken(held) < taken { panic("a place has gone uncounted") }
}
