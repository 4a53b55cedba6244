// A member's own updates.
import server/backend { User }
import ./update { Kind }
import ./state { State }

pub data OwnUpdate {
  key id: Text,
  at: Moment,
  kind: Kind,
  headline: Text,
  text: Text,
  is_new: Bool,
}

const max_shown = 20

export query mine(user: User, db: State) -> List<OwnUpdate> {
  db.own_updates(user, max_shown).map(((id, saved)) => {
    update.Update { at, kind, headline, text } = saved
    OwnUpdate { id, at, kind, headline, text, is_new: not db.has_read(user, id) }
  })
}

// Takes the newest one that the member saw, so one that has come since stays new.
export mutation mark_read(user: User, edit db: State, id: Text) { db.mark_read(user, id) }
