// What a member is told when their place or their classes change.
import time
import zone
import ./class { Details, Label }

pub type Kind = new_place | class_changed | open_place
pub data Notice { at: Moment, kind: Kind, headline: Text, text: Text }

pub fn of_move(from: Label?, to: Label, was_taken: Bool, at: Moment) -> Notice {
  opening = if was_taken { "You took a place in" } else { "Your turn came for" }
  var text = "{opening} {to.title} on {when(to.day, to.time)}."
  if from is some(left) {
    text.add(" It replaces your place in {left.title} on {when(left.day, left.time)}.")
  }

  Notice { at, kind: :new_place, headline: "You have a place in {to.title}", text }
}

pub fn of_open_place(class: Label, at: Moment) -> Notice {
  text = "{class.title} on {when(class.day, class.time)} has an open place. It's too late to move you, so you must take it yourself. It isn't reserved for you."
  Notice { at, kind: :open_place, headline: "A place is open in {class.title}", text }
}

pub fn of_removal(was: Details, at: Moment) -> Notice {
  text = "{was.title} on {when(was.day, was.time)} has been taken off the timetable."
  Notice { at, kind: :class_changed, headline: "{was.title} has been removed", text }
}

// Returns none if nothing that a member goes by has changed.
pub fn of_change(was: Details, current: Details, at: Moment) -> Notice? {
  changes = differences(was, current)
  if changes.is_empty() { return none }

  headline = "A change to {was.title} on {when(was.day, was.time)}"
  Notice { at, kind: :class_changed, headline, text: changes.join(" ") }
}

fn differences(was: Details, current: Details) -> List<Text> {
  Details { title, instructor, room, day, time: clock, zone: zone_name, minutes, note, places: _ } =
    current
  var found = List<Text>()
  if title != was.title { found.push("It's now called {title}.") }
  if day != was.day or clock != was.time { found.push("It's now on {when(day, clock)}.") }
  if zone_name != was.zone { found.push("Its time zone is now {zone_name}.") }
  if minutes != was.minutes { found.push("It now lasts {minutes} minutes.") }
  if instructor != was.instructor {
    found.push("Its instructor is now {or_unknown(instructor)}.")
  }

  if room != was.room { found.push("Its room is now {or_unknown(room)}.") }
  if note != was.note {
    found.push(if note.is_blank() { "Its note no longer applies." } else { "Note: {note}" })
  }

  found
}

fn or_unknown(text: Str) -> Text {
  if text.is_blank() { "to be announced" } else { text }
}

fn when(day: time.Date, clock: time.TimeOfDay) -> Text {
  zone.format("%a, %b %-d at %-I:%M %p", day.at(clock))
}
