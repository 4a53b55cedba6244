// The dialogs in which staff enter a class.
import calls { Edit }
import editing { Draft }
import form_state
import locale
import widgets/combobox
import widgets/dialog
import widgets/toasts
import ../../src/class { Details }
import ../../src/classes
import ./layout { Field }

// The device's time zone is only a guess for the first class, since staff may publish from
// anywhere.
pub view PublishDialog(usual_zone: Text?, on.close) {
  var draft = Draft<Details>.blank()
    .preset((edit new) => new.zone.set(usual_zone else locale.zone_name() else "UTC"))

  <dialog.Dialog aria-label="Publish a class" class="class-dialog" on.close={on.close()}>
    <form
      edits={edit @draft}
      key={1}
      on.submit={
        ids = await Server.classes.publish(form)
        toasts.show("Published {ids.size.with_noun("class", "classes")}.", kind: :success)
        on.close()
      }
    >
      <h2>"Publish a class"</h2>
      <ClassFields draft={edit @draft}>
        <Field label="Weeks in a row" name="weeks" type="number" value="1" required/>
      </ClassFields>
      <footer>
        <button type="button" on.click={on.close()}>"Cancel"</button>
        <button class="primary">"Publish"</button>
      </footer>
    </form>
  </dialog.Dialog>
}

pub view EditDialog(id: Str, details: Details, later_weeks: Int, on.close) {
  var draft = Draft.of(details)
  var is_ticked = false

  fn save_weeks(change: Edit<Details>) {
    count = await Server.classes.update_weeks(id, form_state.for_later(change))
    toasts.show("{count.with_noun("class", "classes")} changed.", kind: :success)
  }

  <dialog.Dialog aria-label="Edit this class" class="class-dialog" on.close={on.close()}>
    <form
      edits={edit @draft}
      key={id}
      on.submit={
        if @is_ticked and later_weeks > 0 {
          await save_weeks(form)
        } else {
          await Server.classes.update(id, form)
        }

        on.close()
      }
    >
      <h2>"Edit this class"</h2>
      <ClassFields draft={edit @draft}/>
      if later_weeks > 0 {
        <label>
          <input type="checkbox" checked={edit @is_ticked}/>
          "Also change the {later_weeks.with_noun("later week", "later weeks")}"
        </label>
      }
      <p class="muted">
        "Added places go straight to the people who are waiting. Everyone in the class or on its list is told of any other change."
      </p>
      <footer>
        <button type="button" on.click={on.close()}>"Cancel"</button>
        <button class="primary">"Save"</button>
      </footer>
    </form>
  </dialog.Dialog>
}

// Any children go beside the time zone.
view ClassFields(edit draft: Draft<Details>, children: view()) {
  live zones = Server.classes.zones_like(@draft.zone.text())

  <div class="fields">
    <Field label="Name" value={edit @draft.title} required autofocus/>
    <Field label="Places" type="number" value={edit @draft.places} required/>
  </div>
  <div class="fields">
    <Field label="Instructor" value={edit @draft.instructor}/>
    <Field label="Room" value={edit @draft.room}/>
  </div>
  <div class="fields">
    <Field label="Date" type="date" value={edit @draft.day} required/>
    <Field label="Starts at" type="time" value={edit @draft.time} required/>
    <Field label="Minutes" type="number" value={edit @draft.minutes} required/>
  </div>
  <div class="fields">
    <div>
      <label>
        "Time zone"
        <combobox.Combobox
          text={@draft.zone.text()}
          options={@zones else []}
          form-part={edit @draft.zone}
          on.input={editing.enter(edit @draft.zone, value)}
          on.pick={editing.enter(edit @draft.zone, value)}
        >
          view row(name) { {name} }
        </combobox.Combobox>
      </label>
    </div>
    children()
  </div>
  <div><label>"Note for members" <textarea value={edit @draft.note}></textarea></label></div>
}
