// A disabled member's requests stay as they are, and are only left off the waiting lists. So once
// the member is enabled, each has the turn that it had before.
part of state

pub fn State.disable(edit self, member_id: Text) {
  claim identical(self, State { ..old self, disabled: @disabled })
  claim every id: Text {
    @is_disabled(id) == ((old self).is_disabled(id) or id == member_id)
  }

  if not @disabled.has(member_id) { @disabled.insert(member_id, ()) }
}

pub fn State.enable(edit self, member_id: Text, now: Moment) {
  claim keeps_promises(old self, self, now)
  claim every id: Text {
    @is_disabled(id) == ((old self).is_disabled(id) and id != member_id)
  }

  claim only_moved_up(old self, self)
  claim if (old self).is_disabled(member_id) { @waits_only_for_full_classes(member_id, now) }

  if not @disabled.has(member_id) { return }
  @disabled.remove(member_id)
  @fill_places(@classes_awaited_by(member_id, now), now)
}

fn State.classes_awaited_by(self, member_id: Str, now: Moment) -> List<Text> {
  claim every class_id: Text {
    result.has(class_id) == @member_waits_for(member_id, class_id, now)
  }

  theirs = @requests.all_with_key(it => it.member, member_id).keys()
  var class_ids = List<Text>()
  for done, request_id in theirs {
    invariant every class_id: Text {
      class_ids.has(class_id) == any id in theirs[..done] { @waits_for(id, class_id, now) }
    }

    request = @requests.get(request_id) else panic("an index only has rows that exist")
    class_ids += request.awaited().filter(id => @timing(request_id, id, now) is :in_time)
  }

  class_ids
}
