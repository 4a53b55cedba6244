// The request that a member is putting together, beside the timetable.
import calls
import icons { Icon }
import router
import extra/sortable { Sortable }
import widgets/toasts
import ../../share/notice_period { NoticeHours }
import ../../src/requests
import ../../src/timetable { Listing }
import ./class_parts { NoticePeriodOptions }
import ./words

// `on.change` is given the ids of the classes that are now ranked.
pub view RankingTray(
  ranked: List<Listing>,
  notice_hours: NoticeHours,
  on.change: List<Text>,
  on.pick_notice_period: NoticeHours,
  on.sent,
) {
  live ids = ranked.map(it => copy it.label.id)
  live decision = calls.deciding_on(ranked.map(it => copy it.label))

  action send() {
    skip if running

    is_all_too_late = ranked.all(it => is_too_soon(it, notice_hours))
    holding = await Server.requests.make(@decision.seen, notice_hours)
    await on.sent()
    match holding.place {
      some(place) => toasts.show("You have a place in {words.full_name(place)}.", kind: :success)
      none if is_all_too_late =>
        toasts.show("It's too late to move you. We'll tell you if you can take a place.")
      none => toasts.show("You're on the waiting list.")
    }

    router.push("/requests")
  }

  fn move(dragged: sortable.Move<Text>) {
    var reordered = copy @ids
    dragged.apply(edit reordered, id => copy id)
    on.change(reordered)
  }

  <aside class="card stack tray" class.unused={ranked.is_empty()} aria-label="Your new request">
    <h2>"Your new request"</h2>
    if ranked.is_empty() {
      <HowItWorks/>
    } else {
      <Sortable
        items={ranked}
        id={it => copy it.label.id}
        name={it => copy it.label.title}
        label="Your ranking"
        on.move={move(value)}
      >
        view row(listing) {
          rank = @ids.find(listing.label.id) else return
          <div class="ranked">
            <span class="rank">"{rank + 1}"</span>
            <div>
              <strong>{listing.label.title}</strong>
              <small class="muted">{words.when(listing.label)}</small>
              <Forecast
                listing={listing}
                above={ranked[..rank]}
                below={ranked[rank + 1..]}
                notice_hours={notice_hours}
              />
            </div>
            <button
              class="ghost icon small"
              aria-label="Remove {words.full_name(listing.label)}"
              on.click={on.change(@ids.filter(id => id != listing.label.id))}
            >
              <Icon name={icons.x}/>
            </button>
          </div>
        }
      </Sortable>
      <div class="sending">
        <label>
          "Notice period"
          <select value={notice_hours} on.change={on.pick_notice_period(value)}>
            <NoticePeriodOptions/>
          </select>
        </label>
        <small class="muted hint">
          "We won't move you into or out of a class this close to its start."
        </small>
        <button class="primary" on.click={send()}>"Send request"</button>
      </div>
    }
  </aside>
}

// What would become of one choice if the request were sent now.
view Forecast(listing: Listing, above: [Listing], below: [Listing], notice_hours: NoticeHours) {
  live is_backup = above.any(has_room)

  // While it waits for this class, the request would hold the next one that has room.
  live is_too_late = is_too_soon(listing, notice_hours)
    or (below.first_where(has_room) is some(held) and is_too_soon(held, notice_hours))

  if has_room(listing) and @is_backup {
    <small class="forecast muted">"Only if those above fill up"</small>
  } else if has_room(listing) {
    <small class="forecast success">"Yours right away"</small>
  } else if @is_too_late {
    <small class="forecast danger">"Full · Too late to move you"</small>
  } else if @is_backup {
    <small class="forecast muted">"Full · Only if those above fill up"</small>
  } else {
    <small class="forecast warning">
      "You'd be {words.ordinal(listing.waiting + 1)} on the list"
    </small>
  }
}

fn has_room(listing: Listing) -> Bool { listing.taken < listing.details.places }

fn is_too_soon(listing: Listing, notice_hours: NoticeHours) -> Bool {
  listing.longest_notice < notice_hours
}

view HowItWorks() {
  <ol class="muted">
    <li>"Choose up to three classes, your favorite first. Full ones are fine."</li>
    <li>"You get one place, in the best of them that has room."</li>
    <li>"When it's your turn for a better one, we move you there and pass your old place on."</li>
    <li>"Within your notice period we won't move you, but you can take a place that's open."</li>
  </ol>
}
