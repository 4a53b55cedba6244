// A member's own requests, with their place and their position on each list.
import calls
import locale
import widgets/dialog
import ../../share/label { Label }
import ../../share/notice_period { NoticeHours }
import ../../src/requests { Choice, OwnRequest }
import ./class_parts { NoticePeriodOptions, StaffNote, StandingBadge, TakeButton }
import ./layout { Shell }
import ./updates_panel { UpdatesPanel }
import ./words
import ../../src/updates

view RequestsScreen() at "/requests" in Shell {
  live mine = await Server.requests.mine()
  live updates = await Server.updates.mine()

  <title>"My requests"</title>
  <hgroup>
    <h1>"My requests"</h1>
    <p>"Each request holds one place. It's yours until you give it up or get a better one."</p>
  </hgroup>
  <div class="with-aside">
    <div class="stack">
      if @mine.open.is_empty() {
        <div class="empty">
          <p>"You have no open requests."</p>
          <a class="button primary" href="/">"Choose classes"</a>
        </div>
      }
      for request in @mine.open key request.holding.request_id { <RequestCard request={request}/> }
      if not @mine.past.is_empty() { <PastRequests past={@mine.past}/> }
    </div>
    <UpdatesPanel updates={@updates}/>
  </div>
}

view RequestCard(request: OwnRequest) {
  live decision = calls.deciding_on(request.holding)
  live is_waiting = request.choices.any(it => it.standing is :waiting(_))
  live has_a_turn = request.choices.any(has_turn)

  fn withdraw() {
    loss = match request.holding.place {
      some(place) => "You'll give up your place in {words.full_name(place)}."
      none => "You'll leave its waiting lists."
    }

    detail = "{loss} If you ask again, you'll start at the back."
    if await dialog.confirm(
      "Withdraw this request?",
      detail,
      accept: "Withdraw",
      decline: "Keep it",
      is_destructive: true,
    ) {
      await Server.requests.withdraw(@decision.seen)
    }
  }

  fn drop(label: Label, question: Str, accept: Str) {
    detail = "This can't be undone. You'll keep your turn on any other list."
    if await dialog.confirm(question, detail, accept: accept, is_destructive: true) {
      await Server.requests.drop_choice(@decision.seen, label.id)
    }
  }

  <article class="card request" class.placed={request.holding.place is not none}>
    <hgroup>
      if request.holding.place is some(place) {
        <h2>"You're in {place.title}"</h2>
        <p>{words.when(place)}</p>
      } else {
        <h2>"No place yet"</h2>
        if @is_waiting {
          <p>"You'll be given one as soon as your turn comes."</p>
        } else {
          <p>"It's too late to move you, so you'll have to take an open place yourself."</p>
        }
      }
    </hgroup>
    <ol>
      for choice in request.choices {
        name = words.full_name(choice.label)
        <ChoiceRow choice={choice}>
          if choice.standing is :offered {
            <TakeButton holding={request.holding} label={choice.label}/>
          }
          if has_turn(choice) and request.choices.size > 1 {
            <button
              class="link"
              aria-label="Leave list for {name}"
              on.click={await drop(choice.label, "Stop waiting for {name}?", "Leave the list")}
            >
              "Leave list"
            </button>
          } else if choice.standing is :held and @has_a_turn {
            <button
              class="link"
              aria-label="Give up {name}"
              on.click={await drop(choice.label, "Give up your place in {name}?", "Give it up")}
            >
              "Give up"
            </button>
          }
        </ChoiceRow>
      }
    </ol>
    <NoticePeriodForm
      request_id={request.holding.request_id}
      name={titles(request.choices)}
      saved={request.notice_hours}
      key={request.notice_hours}
    />
    <footer class="row">
      <small class="muted">"Requested {locale.date_time(request.made_at)}"</small>
      <button
        class="small end"
        aria-label="Withdraw request for {titles(request.choices)}"
        on.click={await withdraw()}
      >
        "Withdraw request"
      </button>
    </footer>
  </article>
}

fn has_turn(choice: Choice) -> Bool { choice.standing is :waiting(_) | :too_late | :offered }

// A shorter one can move its member at once, so picking one doesn't save it.
view NoticePeriodForm(request_id: Text, name: Str, saved: NoticeHours) {
  var hours = saved

  <div class="row notice">
    <label>
      "Notice period"
      <select aria-label="Notice period for {name}" value={edit @hours}>
        <NoticePeriodOptions/>
      </select>
    </label>
    if @hours != saved {
      <button
        class="primary small"
        aria-label="Save notice period for {name}"
        on.click={await Server.requests.set_notice(request_id, @hours)}
      >
        "Save"
      </button>
    }
  </div>
}

view ChoiceRow(choice: Choice, children: view()) {
  <li class.passed={choice.standing is :missed | :not_needed}>
    <span class="rank">"{choice.rank}"</span>
    <div class="about">
      <strong>{choice.label.title}</strong>
      <small class="muted">
        "{words.when(choice.label)} · {words.particulars(choice.details)}"
      </small>
      <StaffNote note={choice.details.note}/>
    </div>
    <div class="standing"><StandingBadge standing={choice.standing}/> children()</div>
  </li>
}

view PastRequests(past: List<OwnRequest>) {
  <h2 class="past-heading">"Past requests"</h2>
  <ul class="list past">
    for request in past key request.holding.request_id {
      missed = request.choices.filter(it => it.standing is :missed)
      <li>
        if request.holding.place is some(place) {
          <span>"You had a place in {words.full_name(place)}."</span>
        }
        if not missed.is_empty() {
          <span class="muted">"No place came in time for {titles(missed)}."</span>
        }
        if request.choices.is_empty() {
          <span class="muted">"What you asked for was taken off the timetable."</span>
        }
      </li>
    }
  </ul>
}

fn titles(choices: [Choice]) -> Text {
  locale.list(choices.map(it => copy it.label.title), :disjunction)
}
