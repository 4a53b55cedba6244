// The staff's log of moves, which has a chain for each change that moves someone up.
part of state

import ../share/cause { Cause, SavedCause }

// Members can cause any number of chains, so only the latest are kept.
const max_chains_kept = 100

// `from` is none if the request had no place, and `to` is none if its member gave their place up.
pub data Move { member_id: Text, from: Label?, to: Label? }

// All that followed from one person's action. The last two fields hold its Cause.
pub data Chain {
  at: Moment,
  started_by: Text,
  moves: List<Move>,
  enabled: Text? = none,
  cause: SavedCause? = none,
}

// `cause` is none if the request's turn just came. `was_taken` says that the member took the very
// place that they ended up in.
data FoundMove { move: Move, cause: Cause?, was_taken: Bool }

fn State.log_chain(edit self, before: State, edit tx: saved_state.Tx, found: [FoundMove]) {
  claim identical(self, State { ..old self, chains: @chains })

  if found.all(it => it.move.to is none) { return }
  moves = found.map(it => copy it.move)
  (enabled, cause) = cause_of_chain(before, self, found[0]).to_saved()
  chain = Chain { at: tx.now, started_by: tx.user_id, moves, enabled, cause }
  @chains.insert(tx.new_id(), Private(staff_owner, chain))
  if @chains.size() > max_chains_kept { @chains.remove(@chains.all().limit(1).keys()[0]) }
}

// Whoever set the chain off comes first, even if an earlier request got the place that they left.
// The rest are in the order of their requests. Someone who moves twice in one chain has just one
// move here, from their first class to their last.
fn moves_between(before: State, after: State, now: Moment) -> List<FoundMove> {
  var moves = List<(Text, Move)>()
  _ = after.requests.all_changes(before.requests, (id, old_request, new_request) => {
    if old_request is some(previous) and previous.place() != new_request?.place() {
      to = if new_request is some(current) { after.place_label(current) } else { none }
      from = after.place_label(previous)
      moves.push((id, Move { member_id: previous.member_id, from, to }))
    }

    true
  })

  found = moves.sorted_by(((id, _)) => copy id).map(((id, move)) => FoundMove {
    move,
    cause: cause_of_move(before, after, id, now),
    was_taken: move.to is some(class) and after.requests.get(id)?.taken_late == class.id,
  })

  found.sorted_by(it => it.cause is none)
}

// ## What set it off

fn cause_of_chain(before: State, after: State, first: FoundMove) -> Cause {
  // If the clock has been set back, the place that an enabled member waits for may go to someone
  // else, so they may have no move of their own.
  if member_enabled_between(before, after) is some(member_id) { return :enabled(member_id) }
  first.cause else :made_room
}

fn member_enabled_between(before: State, after: State) -> Text? {
  var enabled: Text? = none
  _ = after.disabled.all_changes(before.disabled, (member_id, _, new_row) => {
    if new_row is none { enabled = member_id }
    true
  })

  enabled
}

// Returns none if the request was only waiting, and its turn came. Nearly every cause can end with
// the request in a class that it had been too late for, which is the only sign of taking a late
// place. So that's tested last, after those that leave a sign of their own.
fn cause_of_move(before: State, after: State, request_id: Str, now: Moment) -> Cause? {
  // A change is one action, so at most one of these is true.
  previous = try before.requests.get(request_id)
  current = after.requests.get(request_id) else return :gave_up_place
  if previous.place() is some(held) and not current.choices.has(held) { return :gave_up_place }
  if current.notice_hours < previous.notice_hours { return :shortened_notice }
  if before.disabled.has(previous.member_id) { return :enabled(previous.member_id) }

  // A later start only matters to someone who was too late. Anyone else got an added place, or one
  // that the chain released.
  late = previous.awaited().filter(id => before.timing(request_id, id, now) is :too_late)
  if late.is_empty() { return none }
  if class_moved_later(before, after) is some(label) { return :moved_later(label) }

  // It may be too late for one class, and have had its turn for another.
  if late.has(try current.place()) { :took_late_place } else { none }
}

// Of several weeks, only the first can be near enough for anyone to have been too late.
fn class_moved_later(before: State, after: State) -> Label? {
  var edited = List<(Moment, Label?)>()
  _ = after.classes.all_changes(before.classes, (id, old_class, new_class) => {
    (some(was), some(current)) = (old_class, new_class) else return true
    edited.push((was.starts, if was.starts < current.starts { current.label(id) } else { none }))
    true
  })

  (_, moved) = try edited.min_by(((starts, _)) => starts)
  moved
}
