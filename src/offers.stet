// A request that's too late for a class is offered its spare place, and told so just once.
part of state

// Returns an update for each request that can take a place in a class, and hasn't been told before.
fn State.make_offers(edit self, before: State, now: Moment) -> List<(Text, Update)> {
  claim identical(self, State { ..old self, offered: @offered })

  var updates = List<(Text, Update)>()
  for class_id in classes_affected(before, self).filter(id => @has_spare_place(id, now)) {
    label = @label(class_id) else panic("a class that has room exists")
    for (id, request) in @requests.get_all(@too_late_list(class_id, now)) {
      earlier = @offered.get(id) else []
      if earlier.has(class_id) { continue }
      @offered.put(id, earlier + [class_id])
      updates.push((request.member_id, update.of_open_place(label, now)))
    }
  }

  updates
}

fn State.forget_offers_to_removed_requests(edit self, before: State) {
  claim identical(self, State { ..old self, offered: @offered })

  for id in requests_removed_between(before, self) { @offered.remove(id) }
}

fn requests_removed_between(before: State, after: State) -> List<Text> {
  var ids = List<Text>()
  _ = after.requests.all_changes(before.requests, (id, _, new_request) => {
    if new_request is none { ids.push(id) }
    true
  })

  ids
}
