// A disabled member's requests stay as they are, and are only left off the waiting lists. So once
// the member is enabled, each has the turn that it had before.
part of state

pub fn State.disable(edit self, member_id: Text) {
  claim identical(self, State { ..old self, disabled: @disabled })
  claim every id: Text {
    @is_disabled(id) == ((old self).is_disabled(id) or id == member_id)
  }

  if not @disabled.has(member_id) { @disabled.insert(member_id, ()) }
}

pub fn State.enable(edit self, member_id: Text, now: Moment) {
  claim every id: Text {
    @is_disabled(id) == ((old self).is_disabled(id) and id != member_id)
  }

  claim only_moved_up(old self, self) and moved_in_turn(old self, self, now)

  if not @disabled.has(member_id) { return }
  @disabled.remove(member_id)

  theirs = @requests.all_with_key(it => it.member, member_id).values()
  @fill_places(theirs.filter(it => @is_open(it, now)).flat_map(it => it.awaited()), now)
}
