// One class, as staff see it: who is in it, who is waiting, and who is too late to move.
import calls
import icons { Icon }
import router
import widgets/dialog
import ../../src/classes
import ../../src/rosters
import ./class_forms { EditDialog }
import ./class_parts { StaffNote }
import ./layout { Shell }
import ./roster_tables { PlacedTable, TooLateTable, WaitingTable }
import ./words

view RosterScreen(id: Text) at "/classes/{id}" in Shell {
  live roster = await Server.rosters.of_class(id)
  live label = @roster.listing.label
  live details = @roster.listing.details
  live decision = calls.deciding_on(@label)
  var is_editing = false

  fn remove() {
    if await dialog.confirm(
      "Remove {words.full_name(@label)}?",
      accept: "Remove it",
      is_destructive: true,
    ) {
      await Server.classes.remove(@decision.seen)
      router.replace("/classes")
    }
  }

  <title>{words.full_name(@label)}</title>
  <header>
    <hgroup class="roster-heading">
      <h1>{@label.title}</h1>
      <p>"{words.when(@label)} · {words.particulars(@details)}"</p>
      <StaffNote note={@details.note}/>
    </hgroup>
    <div class="row screen-only">
      <button class="ghost" on.click={Window.print()}><Icon name={icons.printer}/>"Print"</button>
      if not @roster.has_started {
        if @roster.placed.is_empty() {
          <button class="ghost" on.click={await remove()}>
            <Icon name={icons.trash}/>"Remove"
          </button>
        }
        <button class="primary" on.click={@is_editing = true}>
          <Icon name={icons.pencil}/>"Edit"
        </button>
      }
    </div>
  </header>
  if @roster.has_started {
    <p class="alert">"This class has started, so its roster is final."</p>
  }

  <section id="placed">
    <h2>"Roster " <span class="badge">"{@roster.placed.size} of {@details.places}"</span></h2>
    <PlacedTable entries={@roster.placed}/>
  </section>
  if not @roster.has_started {
    <section id="waiting">
      <h2>"Waiting list " <span class="badge">"{@roster.waiting.size}"</span></h2>
      if @roster.waiting.is_empty() {
        <p class="muted">"Nobody is waiting."</p>
      } else {
        <WaitingTable entries={@roster.waiting}/>
      }
    </section>
  }
  if not @roster.too_late.is_empty() {
    <section id="too-late">
      <h2>"Too late to move " <span class="badge">"{@roster.too_late.size}"</span></h2>
      <TooLateTable entries={@roster.too_late}/>
    </section>
  }
  if @is_editing {
    <EditDialog
      id={id}
      details={@details}
      later_weeks={@roster.later_weeks}
      on.close={@is_editing = false}
    />
  }
}
