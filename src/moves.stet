// The staff's log of who has been moved, and why.
import server/backend { Staff }
import ./account
import ./class { Label }
import ./state { Cause, State }

pub data Step { name: Text, from: Label?, to: Label? }

pub data Story {
  key id: Text,
  at: Moment,
  started_by: Text,
  enabled: Text?,
  cause: Cause?,
  steps: List<Step>,
}

const max_shown = 50

export query latest(staff: Staff, db: State) -> List<Story> {
  db.latest_chains(staff, max_shown).map(((id, chain)) => Story {
    id,
    at: chain.at,
    started_by: account.name_of(db, chain.started_by),
    enabled: chain.enabled.map(member_id => account.name_of(db, member_id)),
    cause: chain.cause,
    steps: chain.moves.map(move => step_of(db, move)),
  })
}

fn step_of(db: State, move: state.Move) -> Step {
  Step { name: account.name_of(db, move.member_id), from: move.from, to: move.to }
}
