// Tells members what a change has done to them, and logs its moves for the staff. This compares the
// rows before and after every change, so no mutation can move someone unnoticed.
part of state

// How many chains are kept, and how many updates for each member. Members can cause any number of
// both. It's well over what's shown, since an update has to last until it has been mailed.
const max_kept = 100

// `from` is none if the request had no place, and `to` is none if its member gave their place up.
pub data Move { member_id: Text, from: Label?, to: Label? }

pub type Cause = gave_up_place | took_late_place | shortened_notice | moved_later(Label)

// All that followed from one person's action. If they enabled a member, `enabled` is that one's id.
// There's no `cause` then, or if they added places, or if an older build logged it.
pub data Chain {
  at: Moment,
  started_by: Text,
  moves: List<Move>,
  enabled: Text? = none,
  cause: Cause? = none,
}

fn State.add_news(edit self, before: State, edit tx: saved_state.Tx) {
  claim identical(self, State { ..old self, updates: @updates, chains: @chains, offered: @offered })

  enabled = member_enabled_between(before, self)

  // Whoever set the chain off comes first, even if an earlier request got the place that they left.
  found = moves_between(before, self, tx.now)
    .sorted_by(it => it.cause is none and enabled != it.move.member_id)
  moves = found.map(it => copy it.move)
  if moves.any(move => move.to is not none) {
    chain = Chain { at: tx.now, started_by: tx.user_id, moves, enabled, cause: found[0].cause }
    @chains.insert(tx.new_id(), Private(staff_owner, chain))
    if @chains.size() > max_kept { @chains.remove(@chains.all().limit(1).keys()[0]) }
  }

  updates =
    updates_of_changes(before, self, tx.now) + found.filter_map(it => update_of_move(it, tx.now))
  offers = @make_offers(before, tx.now)
  for (member_id, told) in updates + offers {
    id = tx.new_id()
    @updates.insert((member_id, id), Private(member_id, told))
    mail_in_turn(edit tx, UpdateKey { member_id, id })
    if @updates.count_under(member_id) > max_kept {
      @updates.remove(@updates.all().under(member_id).limit(1).keys()[0])
    }
  }
}

fn member_enabled_between(before: State, after: State) -> Text? {
  var enabled: Text? = none
  _ = after.disabled.all_changes(before.disabled, (member_id, _, new_row) => {
    if new_row is none { enabled = member_id }
    true
  })

  enabled
}

// `was_taken` says that the member took the very place that they ended up in.
data FoundMove { move: Move, cause: Cause?, was_taken: Bool }

// The earliest request's move is first. Someone who moves twice in one chain has just one move
// here, from their first class to their last.
fn moves_between(before: State, after: State, now: Moment) -> List<FoundMove> {
  var moves = List<(Text, Move)>()
  _ = after.requests.all_changes(before.requests, (id, old_request, new_request) => {
    if old_request is some(previous) and previous.place() != new_request?.place() {
      to = if new_request is some(current) { after.place_label(current) } else { none }
      from = after.place_label(previous)
      moves.push((id, Move { member_id: previous.member_id, from, to }))
    }

    true
  })

  moves.sorted_by(((id, _)) => copy id).map(((id, move)) => FoundMove {
    move,
    cause: cause_of_move(before, after, id, now),
    was_taken: move.to is some(class) and after.requests.get(id)?.taken_late == class.id,
  })
}

// Returns none if the request was only waiting, and its turn came.
fn cause_of_move(before: State, after: State, request_id: Str, now: Moment) -> Cause? {
  previous = try before.requests.get(request_id)
  current = after.requests.get(request_id) else return :gave_up_place
  if previous.place() is some(held) and not current.choices.has(held) { return :gave_up_place }
  if current.notice_hours < previous.notice_hours { return :shortened_notice }

  late = previous.awaited().filter(id => before.timing(request_id, id, now) is :too_late)
  if late.is_empty() { return none }
  if class_moved_later(before, after) is some(label) { return :moved_later(label) }
  if late.has(try current.place()) { :took_late_place } else { none }
}

// Of several weeks, only the first can be near enough for anyone to have been too late.
fn class_moved_later(before: State, after: State) -> Label? {
  var edited = List<(Moment, Label?)>()
  _ = after.classes.all_changes(before.classes, (id, old_class, new_class) => {
    (some(was), some(current)) = (old_class, new_class) else return true
    edited.push((was.starts, if was.starts < current.starts { current.label(id) } else { none }))
    true
  })

  (_, moved) = try edited.min_by(((starts, _)) => starts)
  moved
}

fn update_of_move(found: FoundMove, now: Moment) -> (Text, Update)? {
  Move { member_id, from, to } = found.move
  (member_id, update.of_move(from, try to, found.was_taken, now))
}

// A member gets one update for all of their classes that were edited.
fn updates_of_changes(before: State, after: State, now: Moment) -> List<(Text, Update)> {
  var updates = List<(Text, Update)>(), by_member = Map<Text, List<update.Change>>()
  _ = after.classes.all_changes(before.classes, (id, old_class, new_class) => {
    was = old_class else return true
    if new_class is some(current) {
      change = update.Change { was: was.details, current: current.details }
      if not change.is_worth_telling() { return true }
      for member_id in Set.of(after.members_to_tell(id, now)) {
        by_member.get_or_insert(member_id, []).push(change)
      }
    } else {
      told = update.of_removal(was.details, now)
      for member_id in before.members_to_tell(id, now) { updates.push((member_id, told)) }
    }

    true
  })

  updates + by_member.map((member_id, changes) => (copy member_id, update.of_changes(changes, now)))
}

fn State.members_to_tell(self, class_id: Str, now: Moment) -> List<Text> {
  placed = @requests.all_with_key(it => it.place, class_id).keys()
  ids = placed + @waiting_list(class_id, now) + @too_late_list(class_id, now)
  @requests.get_all(ids).map(((_, request)) => copy request.member_id)
}

// The updates for each request that can take a place in a class, and hasn't been told so before.
fn State.make_offers(edit self, before: State, now: Moment) -> List<(Text, Update)> {
  claim identical(self, State { ..old self, offered: @offered })

  for id in requests_removed_between(before, self) { @offered.remove(id) }

  var updates = List<(Text, Update)>()
  for class_id in classes_affected(before, self).filter(id => @has_spare_place(id, now)) {
    label = @label(class_id) else panic("a class that has room exists")
    for (id, request) in @requests.get_all(@too_late_list(class_id, now)) {
      earlier = @offered.get(id) else []
      if earlier.has(class_id) { continue }
      @offered.put(id, earlier + [class_id])
      updates.push((request.member_id, update.of_open_place(label, now)))
    }
  }

  updates
}

fn requests_removed_between(before: State, after: State) -> List<Text> {
  var ids = List<Text>()
  _ = after.requests.all_changes(before.requests, (id, _, new_request) => {
    if new_request is none { ids.push(id) }
    true
  })

  ids
}
