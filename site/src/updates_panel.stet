// What a member has been told about their places and their classes, with the newest first.
import icons { Icon }
import widgets/relative_time { RelativeTime }
import ../../src/updates { OwnUpdate }

pub view UpdatesPanel(updates: List<OwnUpdate>) {
  live has_new = updates.any(it => it.is_new)

  <aside class="updates" class.has-new={@has_new} aria-label="Updates">
    <div class="row">
      <h2>"Updates"</h2>
      if @has_new {
        <button class="link end" on.click={await Server.updates.mark_read(updates[0].id)}>
          "Mark as read"
        </button>
      }
    </div>
    if updates.is_empty() {
      <p class="muted">
        "If you're moved up, or one of your classes changes, we'll tell you here and by email."
      </p>
    }
    <ul>
      for update in updates {
        <li class.new={update.is_new}>
          <Icon name={if update.kind is :new_place { icons.chevrons_up } else { icons.info }}/>
          <div>
            <strong>{update.headline}</strong>
            <p>{update.text}</p>
            <small class="muted"><RelativeTime at={update.at} is_past={true}/></small>
          </div>
        </li>
      }
    </ul>
  </aside>
}
