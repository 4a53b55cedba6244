// The latest chains of moves, so that staff can explain how someone came to be in a class.
import icons { Icon }
import widgets/relative_time { RelativeTime }
import ../../share/cause { Cause }
import ../../share/label { Label }
import ../../src/moves { ShownChain, ShownMove }
import ./layout { Shell }
import ./words

view MovesScreen() at "/moves" in Shell {
  live chains = await Server.moves.latest()

  <title>"Moves"</title>
  <hgroup><h1>"Moves"</h1><p>"Who has moved up lately, and what set it off."</p></hgroup>
  if @chains.is_empty() {
    <p class="empty">
      "Nobody has been moved yet. That happens when a place opens in a class with a waiting list."
    </p>
  }
  for chain in @chains { <ChainCard chain={chain}/> }
}

view ChainCard(chain: ShownChain) {
  live moved_up = chain.steps.count(move => move.to is not none)
  live set_off_by =
    cause.from_saved(chain.enabled, chain.cause, left_someone_out: @moved_up < chain.steps.size)

  <article class="card chain">
    <div class="row">
      <h2>"{chain.started_by} {what_they_did(@set_off_by)}"</h2>
      <span class="badge success">"{@moved_up.with_noun("person", "people")} moved up"</span>
      <small class="muted end"><RelativeTime at={chain.at} is_past={true}/></small>
    </div>
    <ol>
      for i, move in chain.steps key i { <MoveRow move={move}/> }
    </ol>
  </article>
}

fn what_they_did(set_off_by: Cause) -> Text {
  match set_off_by {
    :gave_up_place => "gave up a place"
    :took_late_place => "took a late place"
    :shortened_notice => "shortened their notice period"
    :moved_later(class) => "moved {class.title} later"
    :made_room => "made more room"
    :enabled(name) => "enabled {name}"
  }
}

view MoveRow(move: ShownMove) {
  <li class.leaving={move.to is none}>
    <strong>{move.name}</strong>
    <Stop label={move.from} otherwise="Waiting"/>
    <span class="arrow" role="img" aria-label="to"><Icon name={icons.arrow_right}/></span>
    <Stop label={move.to} otherwise="Gave it up"/>
  </li>
}

view Stop(label: Label?, otherwise: Str) {
  <div class="stop">
    if label is some(known) {
      <span>{known.title}</span>
      <small class="muted">{words.when(known)}</small>
    } else {
      <span class="muted">{otherwise}</span>
    }
  </div>
}
