// An update is what a member is told when their place or their classes change.
import time
import zone
import ../share/label { Label }
import ./class { Details }

pub type Kind = new_place | class_changed | open_place
pub data Update { at: Moment, kind: Kind, headline: Text, text: Text }

pub fn of_move(from: Label?, to: Label, was_taken: Bool, at: Moment) -> Update {
  opening = if was_taken { "You took a place in" } else { "Your turn came for" }
  var text = "{opening} {to.title} on {when(to.day, to.time)}."
  if from is some(left) {
    text.add(" It replaces your place in {left.title} on {when(left.day, left.time)}.")
  }

  Update { at, kind: :new_place, headline: "You have a place in {to.title}", text }
}

pub fn of_open_place(class: Label, at: Moment) -> Update {
  text = "{class.title} on {when(class.day, class.time)} has an open place. It's too late to move you, so you must take it yourself. It isn't reserved for you."
  Update { at, kind: :open_place, headline: "A place is open in {class.title}", text }
}

pub fn of_removal(was: Details, at: Moment) -> Update {
  text = "{was.title} on {when(was.day, was.time)} has been taken off the timetable."
  Update { at, kind: :class_changed, headline: "{was.title} has been removed", text }
}

// What an edit did to one class.
pub data Change { was: Details, current: Details }

// Whether anything that a member goes by has changed.
pub fn Change.is_worth_telling(self) -> Bool {
  Details { ..@was, places: @current.places } != @current
}

// These are weeks of one class that one edit changed, in any order.
pub fn of_changes(changes: [Change], at: Moment) -> Update {
  require not changes.is_empty()

  (was, sentences) = (changes[0].was, differences(changes).join(" "))
  if changes.size == 1 {
    headline = "A change to {was.title} on {when(was.day, was.time)}"
    return Update { at, kind: :class_changed, headline, text: sentences }
  }

  days = changes.map(it => it.was.day).sorted()
  dates = days.map(day => zone.format("%a, %b %-d", day.at(was.time)))
  last = dates.size - 1
  text = "{was.title} has changed on {dates[..last].join("; ")} and {dates[last]}. {sentences}"
  Update {
    at,
    kind: :class_changed,
    headline: "A change to {was.title} on {dates.size} dates",
    text,
  }
}

// A detail that an edit changes in any week has the same new value in all of them.
fn differences(changes: [Change]) -> List<Text> {
  Details { title, instructor, room, day, time: clock, zone: zone_name, minutes, note, places: _ } =
    changes[0].current
  var found = List<Text>()
  if differs(changes, it => it.title) { found.push("It's now called {title}.") }
  if differs(changes, it => (it.day, it.time)) {
    found.push(
      if changes.size == 1 {
        "It's now on {when(day, clock)}."
      } else {
        "It now starts at {zone.format("%-I:%M %p", day.at(clock))}."
      }
    )
  }

  if differs(changes, it => it.zone) { found.push("Its time zone is now {zone_name}.") }
  if differs(changes, it => it.minutes) { found.push("It now lasts {minutes} minutes.") }
  if differs(changes, it => it.instructor) {
    found.push("Its instructor is now {or_unknown(instructor)}.")
  }

  if differs(changes, it => it.room) { found.push("Its room is now {or_unknown(room)}.") }
  if differs(changes, it => it.note) {
    found.push(if note.is_blank() { "Its note no longer applies." } else { "Note: {note}" })
  }

  found
}

fn differs<T: Equal>(changes: [Change], detail: fn(Details) -> T) -> Bool {
  changes.any(it => detail(it.was) != detail(it.current))
}

fn or_unknown(text: Str) -> Text {
  if text.is_blank() { "to be announced" } else { text }
}

fn when(day: time.Date, clock: time.TimeOfDay) -> Text {
  zone.format("%a, %b %-d at %-I:%M %p", day.at(clock))
}
