// The first screen, which lists the classes that haven't started, a week at a time.
import json { Json }
import locale
import storage
import time
import ../../share/choices { max_choices }
import ../../share/label { Label }
import ../../share/notice_period { NoticeHours }
import ../../src/requests { Holding, OwnRequest, Standing }
import ../../src/timetable { Listing }
import ./class_parts { Availability, StaffNote, StandingBadge, TakeButton }
import ./layout { Shell }
import ./ranking_tray { RankingTray }
import ./week_tabs { WeekTabs }
import ./words

// The classes and the notice period that have been chosen in this tab, until they're sent.
data Picked { ids: List<Text> = [], notice_hours: NoticeHours = 2 }

Picked is Json

live picked = storage.slot("ranking", Picked {}, area: :session)

view TimetableScreen(edit week: time.Date? = none) at "/" in Shell {
  live listings = await Server.timetable.upcoming()
  live mine = await Server.requests.mine()
  live standings = standings_by_class(@mine.open)

  live mondays = distinct(@listings.map(it => it.label.day.monday()))
  live monday = if @week is some(week) and @mondays.has(week) { @week } else { @mondays.first() }
  live shown = @listings.filter(it => it.label.day.monday() == @monday)

  // A class drops out of the ranking if it starts, is removed, or is asked for in another tab.
  live ranked = @picked.value.ids
    .filter(id => not @standings.has(id))
    .filter_map(id => copy @listings.first_where(it => it.label.id == id))
  live ranked_ids = @ranked.map(it => copy it.label.id)

  <title>"Timetable"</title>
  <hgroup>
    <h1>"Timetable"</h1>
    <p>"Rank up to three classes. You get the best that has room, and move up as places open."</p>
  </hgroup>
  if @monday is some(monday) {
    <div class="with-aside">
      <div>
        <WeekTabs mondays={@mondays} selected={monday} on.select={@week = value}>
          for day in distinct(@shown.map(it => it.label.day)) key day.day_number() {
            <h2>
              {locale.date(day, :weekday)}" "
              <span class="muted">{locale.date(day, :month_and_day)}</span>
            </h2>
            <ul class="day">
              for listing in @shown if listing.label.day == day key listing.label.id {
                <ClassRow listing={listing} is_chosen={@ranked_ids.has(listing.label.id)}>
                  if @standings.get(listing.label.id) is some((holding, standing)) {
                    <StandingBadge standing={standing}/>
                    if standing is :offered {
                      <TakeButton holding={holding} label={listing.label}/>
                      if holding.place is some(held) {
                        <small class="muted">"Instead of {held.title}"</small>
                      }
                    }
                  } else {
                    <ChooseButton
                      label={listing.label}
                      ranked_ids={@ranked_ids}
                      on.change={@picked.set(Picked { ..@picked.value, ids: value })}
                    />
                  }
                </ClassRow>
              }
            </ul>
          }
        </WeekTabs>
      </div>
      <RankingTray
        ranked={@ranked}
        notice_hours={@picked.value.notice_hours}
        on.change={@picked.set(Picked { ..@picked.value, ids: value })}
        on.pick_notice_period={@picked.set(Picked { ..@picked.value, notice_hours: value })}
        on.sent={@picked.set(Picked {})}
      />
    </div>
  } else {
    <p class="empty">"There are no classes coming up."</p>
  }
}

view ClassRow(listing: Listing, is_chosen: Bool, children: view()) {
  <li class.chosen={is_chosen}>
    <time>{locale.time(listing.label.time)}</time>
    <div class="about">
      <strong>{listing.label.title}</strong>
      <small class="muted">{words.particulars(listing.details)}</small>
      <StaffNote note={listing.details.note}/>
    </div>
    <div class="room"><Availability listing={listing}/></div>
    <div class="action">children()</div>
  </li>
}

view ChooseButton(label: Label, ranked_ids: List<Text>, on.change: List<Text>) {
  live rank = ranked_ids.find(label.id)

  fn toggle() {
    var ids = ranked_ids.filter(id => id != label.id)
    if @rank is none { ids.push(label.id) }
    on.change(ids)
  }

  <button
    class="small"
    aria-label="Choose {words.full_name(label)}"
    aria-pressed={@rank is not none}
    disabled={@rank is none and ranked_ids.size >= max_choices}
    on.click={toggle()}
  >
    if @rank is some(rank) { "{words.ordinal(rank + 1)} choice" } else { "Choose" }
  </button>
}

fn distinct(days: [time.Date]) -> List<time.Date> {
  var found = List<time.Date>()
  for day in days.sorted() {
    if found.last() != day { found.push(day) }
  }

  found
}

// Has only the classes that the member holds or has a turn for, since they may ask for any other.
fn standings_by_class(open: [OwnRequest]) -> Map<Text, (Holding, Standing)> {
  var standings = Map<Text, (Holding, Standing)>()
  for request in open {
    for choice in request.choices {
      if choice.standing is :missed | :not_needed { continue }
      standings[choice.label.id] = (request.holding, choice.standing)
    }
  }

  standings
}
