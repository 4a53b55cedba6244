// Who is told of a change, and how their updates are saved. update.stet has the wording.
part of state

// Members can cause any number of updates, so only each one's latest are kept. It's well over
// what's shown, since an update has to last until it has been mailed.
const max_updates_kept = 100

// Saves each update for its member, and has it mailed. They see and are mailed them in this order.
fn State.tell(edit self, edit tx: saved_state.Tx, updates: [(Text, Update)]) {
  claim identical(self, State { ..old self, updates: @updates })

  for (member_id, told) in updates {
    id = tx.new_id()
    @updates.insert((member_id, id), Private(member_id, told))
    mail_in_turn(edit tx, UpdateKey { member_id, id })
    if @updates.count_under(member_id) > max_updates_kept {
      @updates.remove(@updates.all().under(member_id).limit(1).keys()[0])
    }
  }
}

// Someone who only gave up their place isn't told so.
fn updates_of_moves(moves: [FoundMove], now: Moment) -> List<(Text, Update)> {
  moves.filter_map(found => {
    Move { member_id, from, to } = found.move
    (copy member_id, update.of_move(from, try to, found.was_taken, now))
  })
}

// A member gets one update for all of their classes that were edited.
fn updates_of_classes(before: State, after: State, now: Moment) -> List<(Text, Update)> {
  var updates = List<(Text, Update)>(), by_member = Map<Text, List<update.Change>>()
  _ = after.classes.all_changes(before.classes, (id, old_class, new_class) => {
    was = old_class else return true
    if new_class is some(current) {
      change = update.Change { was: was.details, current: current.details }
      if not change.is_worth_telling() { return true }
      for member_id in Set.of(after.members_to_tell(id, now)) {
        by_member.get_or_insert(member_id, []).push(change)
      }
    } else {
      told = update.of_removal(was.details, now)
      for member_id in before.members_to_tell(id, now) { updates.push((member_id, told)) }
    }

    true
  })

  updates + by_member.map((member_id, changes) => (copy member_id, update.of_changes(changes, now)))
}

fn State.members_to_tell(self, class_id: Str, now: Moment) -> List<Text> {
  placed = @requests.all_with_key(it => it.place, class_id).keys()
  ids = placed + @waiting_list(class_id, now) + @too_late_list(class_id, now)
  @requests.get_all(ids).map(((_, request)) => copy request.member_id)
}
