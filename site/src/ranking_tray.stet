// The request that a member is putting together, beside the timetable.
import calls
import icons { Icon }
import router
import extra/sortable { Sortable }
import widgets/toasts
import ../../src/requests
import ../../src/timetable { Listing }
import ./words

// `on.change` is given the ids of the classes that are now ranked.
pub view RankingTray(ranked: List<Listing>, on.change: List<Text>) {
  live ids = ranked.map(it => copy it.label.id)
  live decision = calls.deciding_on(ranked.map(it => copy it.label))

  action send() {
    skip if running

    holding = await Server.requests.make(@decision.seen)
    await on.change([])
    match holding.place {
      some(place) => toasts.show("You have a place in {words.full_name(place)}.", kind: :success)
      none => toasts.show("You're on the waiting list.")
    }

    router.push("/requests")
  }

  fn move(dragged: sortable.Move<Text>) {
    var reordered = copy @ids
    dragged.apply(edit reordered, id => copy id)
    on.change(reordered)
  }

  <aside class="card stack tray" class.unused={ranked.is_empty()} aria-label="Your new request">
    <h2>"Your new request"</h2>
    if ranked.is_empty() {
      <HowItWorks/>
    } else {
      <Sortable
        items={ranked}
        id={it => copy it.label.id}
        name={it => copy it.label.title}
        label="Your ranking"
        on.move={move(value)}
      >
        view row(listing) {
          rank = @ids.find(listing.label.id) else return
          <div class="ranked">
            <span class="rank">"{rank + 1}"</span>
            <div>
              <strong>{listing.label.title}</strong>
              <small class="muted">{words.when(listing.label)}</small>
              <Forecast listing={listing} above={ranked[..rank]}/>
            </div>
            <button
              class="ghost icon small"
              aria-label="Remove {words.full_name(listing.label)}"
              on.click={on.change(@ids.filter(id => id != listing.label.id))}
            >
              <Icon name={icons.x}/>
            </button>
          </div>
        }
      </Sortable>
      <button class="primary" on.click={send()}>"Send request"</button>
    }
  </aside>
}

// What would become of one choice if the request were sent now.
view Forecast(listing: Listing, above: [Listing]) {
  if above.any(has_room) {
    <small class="forecast muted">"Only if those above fill up"</small>
  } else if has_room(listing) {
    <small class="forecast success">"Yours right away"</small>
  } else {
    <small class="forecast warning">
      "You'd be {words.ordinal(listing.waiting + 1)} on the list"
    </small>
  }
}

fn has_room(listing: Listing) -> Bool { listing.taken < listing.details.places }

view HowItWorks() {
  <ol class="muted">
    <li>"Choose up to three classes, your favorite first. Full ones are fine."</li>
    <li>"You get one place, in the best of them that has room."</li>
    <li>"When it's your turn for a better one, we move you there and pass your old place on."</li>
  </ol>
}
