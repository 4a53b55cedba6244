// The staff's log of who has been moved, and why.
import server/backend { Staff }
import ../share/cause { SavedCause }
import ../share/label { Label }
import ./account
import ./state { State }

// These two are a Move and a Chain, with people's names in place of their ids.
pub data ShownMove { name: Text, from: Label?, to: Label? }

pub data ShownChain {
  key id: Text,
  at: Moment,
  started_by: Text,
  enabled: Text?,
  cause: SavedCause?,      // `cause.from_saved` reads this and `enabled` as one Cause.
  steps: List<ShownMove>,  // These are its moves, by the name that replies have always had.
}

const max_shown = 50

export query latest(staff: Staff, db: State) -> List<ShownChain> {
  db.latest_chains(staff, max_shown).map(((id, chain)) => ShownChain {
    id,
    at: chain.at,
    started_by: account.name_of(db, chain.started_by),
    enabled: chain.enabled.map(member_id => account.name_of(db, member_id)),
    cause: chain.cause,
    steps: chain.moves.map(move => shown_move(db, move)),
  })
}

fn shown_move(db: State, move: state.Move) -> ShownMove {
  ShownMove { name: account.name_of(db, move.member_id), from: move.from, to: move.to }
}
