// The pieces that describe a class, on several screens.
import calls
import icons { Icon }
import ../../share/label { Label }
import ../../share/notice_period { notice_periods }
import ../../src/requests { Holding, Standing }
import ../../src/timetable { Listing }
import ./words

// How full a class is, in words and as a bar.
pub view Availability(listing: Listing) {
  live places = listing.details.places
  live left = @places - listing.taken

  <div class="availability" class.full={@left == 0}>
    <span>
      if @left > 0 {
        "{@left} of {@places} left"
      } else if listing.waiting > 0 {
        "Full · {listing.waiting} waiting"
      } else {
        "Full"
      }
    </span>
    <div class="bar" aria-hidden="true">
      <div style.width="{100 * listing.taken / @places}%"></div>
    </div>
  </div>
}

pub view StandingBadge(standing: Standing) {
  match standing {
    :held => <span class="badge success"><Icon name={icons.check}/>"Your place"</span>
    :waiting(turn) => <span class="badge warning">
      "{words.ordinal(turn.position)} of {turn.list_size} waiting"
    </span>
    :too_late | :offered => <span class="badge">"Too late to move you"</span>
    :missed => <span class="badge">"No place came in time"</span>
    :not_needed => <span class="badge">"Not needed"</span>
  }
}

pub view TakeButton(holding: Holding, label: Label) {
  live held = calls.deciding_on(holding)
  live wanted = calls.deciding_on(label)

  <button
    class="primary small"
    aria-label="Take this place in {words.full_name(label)}"
    on.click={await Server.requests.take_place(@held.seen, @wanted.seen)}
  >
    "Take this place"
  </button>
}

pub view NoticePeriodOptions() {
  for hours in notice_periods {
    <option value="{hours}">
      if hours == 0 { "None" } else { "{hours} hours" }
    </option>
  }
}

pub view StaffNote(note: Str) {
  if not note.is_blank() {
    <p class="staff-note"><Icon name={icons.info}/>{note}</p>
  }
}
