// The rules that every change has to follow, whichever mutation, job or sign-up made it. If one is
// broken, nothing is saved.
//
// Each heading below has a group of rules, and then the tests that they use. A `guard_rule` is
// checked on every change. A `keeps_rule` is too, and its `proved require` also proves that no
// change can break it, including any that's added later.
part of state

pub State is saved_state.Stored {
  keeps_members = true
  keeps_jobs = true
  staff_role = Role.staff.rank()  // The lowest rank for an export that takes `Staff`.

  fn add_to_change(before: State, edit after: State, edit tx: saved_state.Tx) {
    after.report_change(before, edit tx)
  }

  fn rules(before: State, after: State, edit tx: saved_state.Tx) {
    // A new table won't compile until it's listed here, as a reminder to give it rules.
    State {
      names: _,
      classes: _,
      requests: _,
      disabled: _,
      updates: _,
      last_read: _,
      chains: _,
      offered: _,
      mailed: _,
    } = after

    rules_for_callers(before, after, edit tx)
    rules_for_requests(before, after, edit tx)
    rules_for_the_past(before, after, edit tx)
    rules_for_places(before, after, edit tx)
    rules_for_disabled_members(before, after, edit tx)
    rules_for_records(before, after, edit tx)

    kept_order = rankings_are_kept(before, after)
    tx.guard_rule("a request's choices are never added to or reordered", kept_order)

    // These two are proved only of data that was in order before. With no doubles, the index
    // `member_and_place` never has to refuse a withdrawal. They stay in this function because it
    // only passes on its groups' `proved require` lines, to each change, if it has one of its own.
    if not tx.skips_proof {
      proved require if before.is_valid() { kept_order and after.is_valid() }
      proved require if before.has_no_doubles() { after.has_no_doubles() }
    }
  }

  // A start tests these too, on rows that another release saved.
  fn invariants(before: State, after: State, edit checks: saved_state.Checks) {
    are_different = after.requests.all_changes(before.requests, (_, _, new_request) => {
      new_request?.has_different_choices() != false
    })

    checks.guard_rule("a request ranks different classes", are_different)
    proved require if before.is_valid() and checks.have_passed() { after.is_valid() }
  }
}

// ## Who may change what

fn rules_for_callers(before: State, after: State, edit tx: saved_state.Tx) {
  is_staff = tx.role >= Role.staff.rank()

  only_own_name = after.names.all_changes(before.names, (id, _, _) => id == tx.user_id)
  tx.guard_rule("only staff can set someone else's name", only_own_name or is_staff)

  kept_staff_only = tx.keeps_rule(
    "only staff publish, change or remove a class",
    after.classes.all_changes(before.classes, (_, _, _) => is_staff),
  )
  proved require kept_staff_only

  kept_own_name = tx.keeps_rule(
    "nobody can make a request for someone else",
    requests_are_in_own_name(before, after, tx.user_id),
  )
  proved require kept_own_name

  kept_no_worse = tx.keeps_rule(
    "nobody loses a place or their turn through someone else's action",
    others_are_no_worse_off(before, after, tx.user_id),
  )
  proved require kept_no_worse

  only_own_mark = after.last_read.all_changes(before.last_read, (id, _, _) => id == tx.user_id)
  tx.guard_rule("nobody can mark someone else's updates as read", only_own_mark)
}

fn requests_are_in_own_name(before: State, after: State, user_id: Str) -> Bool {
  after.requests.all_new_values(before.requests, it => it.member_id, id => id == user_id)
}

fn others_are_no_worse_off(before: State, after: State, user_id: Str) -> Bool {
  after.requests.all_changes(before.requests, (_, old_request, new_request) => {
    previous = old_request else return true
    previous.member_id == user_id or new_request?.is_no_worse_off_than(previous) == true
  })
}

// ## Requests

fn rules_for_requests(before: State, after: State, edit tx: saved_state.Tx) {
  kept_share = tx.keeps_rule(
    "nobody makes a request while they have 20 open",
    askers_are_under_limit(before, after, tx.now),
  )
  proved require kept_share

  kept_choices = tx.keeps_rule(
    "a request never joins a list after it's made",
    requests_gain_no_choices(before, after),
  )
  proved require kept_choices

  kept_one_each = tx.keeps_rule(
    "nobody gets a second place in a class, or a second turn on its list",
    nobody_doubles_up(before, after),
  )
  proved require kept_one_each

  // This rests on the order of the store's ids, which a proof doesn't know.
  tx.guard_rule("a new request goes to the back", new_requests_are_last(before, after))
}

fn askers_are_under_limit(before: State, after: State, now: Moment) -> Bool {
  after.requests.all_new_values(
    before.requests,
    it => it.member_id,
    id => { before.count_open_requests(id, now) < max_open_requests },
  )
}

fn requests_gain_no_choices(before: State, after: State) -> Bool {
  claim if gained_no_choices(before, after) { result }

  after.requests.all_changes(before.requests, (_, old_request, new_request) => {
    previous = old_request else return true
    current = new_request else return true
    current.all_awaited(id => previous.prefers(id))
      and (current.place() is not some(held) or previous.holds_or_prefers(held))
  })
}

fn rankings_are_kept(before: State, after: State) -> Bool {
  after.requests.all_changes(before.requests, (_, old_request, new_request) => {
    (some(previous), some(current)) = (old_request, new_request) else return true
    current.keeps_ranking_of(previous)
  })
}

// Only a new request could, since no other can come to hold or prefer a class that it didn't.
fn nobody_doubles_up(before: State, after: State) -> Bool {
  after.requests.all_changes(before.requests, (id, old_request, _) => {
    old_request is not none or after.overlaps_no_other(id)
  })
}

fn State.overlaps_no_other(self, request_id: Str) -> Bool {
  claim result == @stands_alone(request_id)

  request = @requests.get(request_id) else return true
  theirs = @requests.all_with_key(it => it.member, request.member_id).to_list()
  theirs.all(((id, other)) => {
    id == request_id
      or not request.choices.any(it => request.holds_or_prefers(it) and other.holds_or_prefers(it))
  })
}

fn new_requests_are_last(before: State, after: State) -> Bool {
  after.requests.all_changes(before.requests, (id, old_request, _) => {
    old_request is not none or before.requests.all().after(id).count() == 0
  })
}

// ## The past

fn rules_for_the_past(before: State, after: State, edit tx: saved_state.Tx) {
  kept_the_past = tx.keeps_rule(
    "once a class has started, it isn't changed, joined or left",
    started_classes_are_left_alone(before, after, tx.now),
  )
  proved require kept_the_past

  kept_history = tx.keeps_rule(
    "a request that's over keeps its ranking and its place",
    past_requests_are_kept(before, after, tx.now),
  )
  proved require kept_history

  // Otherwise an edit could end the requests that are in a class, and cost them their turns.
  kept_ahead = tx.keeps_rule(
    "a class is never given a time that has passed",
    after.classes.all_new_values(before.classes, it => it.starts, starts => tx.now < starts),
  )
  proved require kept_ahead
}

fn started_classes_are_left_alone(before: State, after: State, now: Moment) -> Bool {
  only_upcoming_places = after.requests.all_changes(
    before.requests,
    (_, old_request, new_request) => {
      (left, joined) = (old_request?.place(), new_request?.place())
      left == joined
        or ((left is not some(left_id) or before.is_upcoming(left_id, now))
          and (joined is not some(joined_id) or after.is_upcoming(joined_id, now)))
    },
  )

  only_upcoming_places and after.classes.all_old_rows(before.classes, class => now < class.starts)
}

fn past_requests_are_kept(before: State, after: State, now: Moment) -> Bool {
  after.requests.all_changes(before.requests, (_, old_request, new_request) => {
    previous = old_request else return true
    before.is_open(previous, now)
      or (new_request is some(current)
        and current.choices == previous.choices
        and current.place() == previous.place())
  })
}

// ## Places

fn rules_for_places(before: State, after: State, edit tx: saved_state.Tx) {
  kept_limits =
    tx.keeps_rule("a class never has more people than places", nothing_is_overfull(before, after))
  proved require kept_limits

  kept_turns = tx.keeps_rule(
    "an open place goes to the earliest request that prefers it",
    nobody_is_passed_over(before, after, tx.now),
  )
  proved require kept_turns

  kept_full = tx.keeps_rule(
    "no place is left open while someone is waiting for it",
    touched_classes_are_settled(before, after, tx.now),
  )
  proved require kept_full

  kept_filled = tx.keeps_rule(
    "a request that's back in time isn't left waiting for an open place",
    settled_classes_stay_settled(before, after, tx.now),
  )
  proved require kept_filled

  kept_notice = tx.keeps_rule(
    "nobody is moved within their notice period by someone else's action",
    others_are_given_notice(before, after, tx.user_id, tx.now),
  )
  proved require kept_notice
}

fn nothing_is_overfull(before: State, after: State) -> Bool {
  new_places_fit = after.requests.all_new_values(
    before.requests,
    request => request.place(),
    place => place is not some(id) or after.everyone_fits(id),
  )

  new_places_fit
    and after.classes.all_changes(before.classes, (id, _, _) => after.everyone_fits(id))
}

fn State.everyone_fits(self, class_id: Str) -> Bool {
  claim result == @is_within_limit(class_id)

  @places_taken(class_id) <= (@classes.get(class_id)?.details.places else 0)
}

fn nobody_is_passed_over(before: State, after: State, now: Moment) -> Bool {
  after.requests.all_changes(before.requests, (id, old_request, new_request) => {
    class_id = new_request?.place() else return true
    old_request?.place() == class_id or after.waiting_list(class_id, now).all(other => id < other)
  })
}

// A class is settled unless it has an open place while someone is waiting for it. This looks at
// each class that the change touched, however that was before: a place in it is released, its list
// is joined, it's edited, or a member who waits for it is enabled.
fn touched_classes_are_settled(before: State, after: State, now: Moment) -> Bool {
  changed_are_filled =
    after.classes.all_changes(before.classes, (id, _, _) => after.is_settled(id, now))

  rejoined_are_full = after.disabled.all_changes(before.disabled, (member_id, old_row, new_row) => {
    old_row is none or new_row is not none or after.is_settled_for(member_id, now)
  })

  released_and_awaited_are_settled(before, after, now) and changed_are_filled and rejoined_are_full
}

fn released_and_awaited_are_settled(before: State, after: State, now: Moment) -> Bool {
  claim if left_no_place_open(before, after, now) { result }

  released_are_filled = after.requests.all_changes(
    before.requests,
    (_, old_request, new_request) => {
      class_id = old_request?.place() else return true
      new_request?.place() == class_id or after.is_settled(class_id, now)
    },
  )

  awaited_are_full = after.requests.all_changes(before.requests, (_, old_request, new_request) => {
    current = new_request else return true
    current.all_awaited(id => old_request?.prefers(id) == true or after.is_settled(id, now))
  })

  released_are_filled and awaited_are_full
}

// This also covers a request that comes back in time. It can't ask that every class is settled,
// since setting the clock back may have left one that isn't.
fn settled_classes_stay_settled(before: State, after: State, now: Moment) -> Bool {
  claim if wastes_no_new_place(before, after, now) { result }

  classes_affected(before, after)
    .all(id => after.is_settled(id, now) or not before.is_settled(id, now))
}

fn State.is_settled(self, class_id: Str, now: Moment) -> Bool {
  claim result == not @wastes_place(class_id, now)

  @next_in_line(class_id, now) is none
}

fn State.is_settled_for(self, member_id: Str, now: Moment) -> Bool {
  claim result == @waits_only_for_full_classes(member_id, now)

  @classes_awaited_by(member_id, now).all(class_id => @is_settled(class_id, now))
}

fn others_are_given_notice(before: State, after: State, user_id: Str, now: Moment) -> Bool {
  after.requests.all_changes(before.requests, (_, old_request, new_request) => {
    (some(previous), some(current)) = (old_request, new_request) else return true
    previous.member_id == user_id
      or previous.place() == current.place()
      or (after.place_leaves_notice(previous, now) and after.place_leaves_notice(current, now))
  })
}

fn State.place_leaves_notice(self, request: Request, now: Moment) -> Bool {
  held = request.place() else return true
  @classes.get(held) is some(class) and not is_short_notice(class.starts, request.notice_hours, now)
}

// ## Disabled members

fn rules_for_disabled_members(before: State, after: State, edit tx: saved_state.Tx) {
  kept_usable = tx.keeps_rule(
    "a disabled member is never given a place",
    places_go_to_enabled_members(before, after),
  )
  proved require kept_usable

  // These two go by the accounts themselves, which a proof can't follow.
  only_enabled = after.requests.all_changes(before.requests, (_, old_request, new_request) => {
    current = new_request else return true
    current.place() == old_request?.place() or tx.members.get(current.member_id)?.disabled != true
  })

  tx.guard_rule("nobody is moved while their account is disabled", only_enabled)

  follows_accounts = after.disabled.all_changes(before.disabled, (id, _, row) => {
    (row is not none) == (tx.members.get(id)?.disabled == true)
  })

  tx.guard_rule("a member is only disabled or enabled along with their account", follows_accounts)
}

fn places_go_to_enabled_members(before: State, after: State) -> Bool {
  after.requests.all_changes(before.requests, (_, old_request, new_request) => {
    current = new_request else return true
    class_id = current.place() else return true
    old_request?.place() == class_id or not after.disabled.has(current.member_id)
  })
}

// ## The log, updates, offers and mail

fn rules_for_records(before: State, after: State, edit tx: saved_state.Tx) {
  tx.guard_rule("the log of moves is never changed while it's kept", log_is_fixed(before, after))
  tx.guard_rule("an update is never changed while it's kept", updates_are_fixed(before, after))
  tx.guard_rule(
    "updates and the log of moves don't pile up",
    updates_and_log_are_bounded(before, after),
  )
  tx.guard_rule(
    "a request's offers are remembered as long as it lasts",
    offers_are_kept(before, after),
  )

  within_allowance = after.mailed.all_changes(before.mailed, ((_, day), _, new_ids) => {
    if new_ids is some(ids) { ids.size <= max_daily_mails } else { day != time.date(tx.now) }
  })

  tx.guard_rule("today's count of a member's mail is kept, and stops at 50", within_allowance)
}

// A chain or an update may only go once there are enough newer ones.
fn log_is_fixed(before: State, after: State) -> Bool {
  after.chains.all_changes(before.chains, (id, old_chain, new_chain) => {
    if old_chain is none { return true }
    new_chain is none and after.chains.all().after(id).count() >= max_chains_kept
  })
}

fn updates_are_fixed(before: State, after: State) -> Bool {
  after.updates.all_changes(before.updates, (key, old_update, new_update) => {
    if old_update is none { return true }
    new_update is none and after.updates.all().under(key.0).after(key).count() >= max_updates_kept
  })
}

fn offers_are_kept(before: State, after: State) -> Bool {
  after.offered.all_changes(before.offered, (id, old_ids, new_ids) => {
    not after.requests.has(id) or (old_ids else []).all(it => new_ids?.has(it) == true)
  })
}

// Older data may be over the limit already, and then it can't grow.
fn updates_and_log_are_bounded(before: State, after: State) -> Bool {
  after.chains.size() <= max(max_chains_kept, before.chains.size())
    and after.updates.all_changes(before.updates, ((member_id, _), _, _) => {
      after.updates.count_under(member_id)
        <= max(max_updates_kept, before.updates.count_under(member_id))
    })
}
