// What's added to every change. It's worked out from the rows before and after, so no mutation can
// move someone without their being told, or leave that out of the log.
part of state

fn State.report_change(edit self, before: State, edit tx: saved_state.Tx) {
  claim identical(self, State { ..old self, updates: @updates, chains: @chains, offered: @offered })

  moves = moves_between(before, self, tx.now)
  @log_chain(before, edit tx, moves)

  @forget_offers_to_removed_requests(before)
  offers = @make_offers(before, tx.now)

  // A member hears what has changed in a class before they hear of a place in it.
  updates = updates_of_classes(before, self, tx.now) + updates_of_moves(moves, tx.now) + offers
  @tell(edit tx, updates)
}
