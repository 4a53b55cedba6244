// The latest chains of moves, so that staff can explain how someone came to be in a class.
import icons { Icon }
import widgets/relative_time { RelativeTime }
import ../../src/class { Label }
import ../../src/moves { Step, Story }
import ./layout { Shell }
import ./words

view MovesScreen() at "/moves" in Shell {
  live stories = await Server.moves.latest()

  <title>"Moves"</title>
  <hgroup><h1>"Moves"</h1><p>"Who has moved up lately, and what set it off."</p></hgroup>
  if @stories.is_empty() {
    <p class="empty">
      "Nobody has been moved yet. That happens when a place opens in a class with a waiting list."
    </p>
  }
  for story in @stories { <StoryCard story={story}/> }
}

view StoryCard(story: Story) {
  live moved_up = story.steps.count(step => step.to is not none)

  <article class="card story">
    <div class="row">
      <h2>"{story.started_by} {what_set_off(story)}"</h2>
      <span class="badge success">"{@moved_up.with_noun("person", "people")} moved up"</span>
      <small class="muted end"><RelativeTime at={story.at} is_past={true}/></small>
    </div>
    <ol>
      for i, step in story.steps key i { <StepRow step={step}/> }
    </ol>
  </article>
}

fn what_set_off(story: Story) -> Text {
  if story.enabled is some(name) { return "enabled {name}" }
  match story.cause {
    some(:gave_up_place) => "gave up a place"
    some(:took_late_place) => "took a late place"
    some(:shortened_notice) => "shortened their notice period"
    some(:moved_later(label)) => "moved {label.title} later"
    none => if story.steps.any(step => step.to is none) {
      "gave up a place"
    } else {
      "made more room"
    }
  }
}

view StepRow(step: Step) {
  <li class.leaving={step.to is none}>
    <strong>{step.name}</strong>
    <Stop label={step.from} otherwise="Waiting"/>
    <span class="arrow" role="img" aria-label="to"><Icon name={icons.arrow_right}/></span>
    <Stop label={step.to} otherwise="Gave it up"/>
  </li>
}

view Stop(label: Label?, otherwise: Str) {
  <div class="stop">
    if label is some(known) {
      <span>{known.title}</span>
      <small class="muted">{words.when(known)}</small>
    } else {
      <span class="muted">{otherwise}</span>
    }
  </div>
}
