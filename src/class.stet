// A class is one session on the timetable. A form shows the message that follows each `where`.
import calls
import time
import tzdata
import zone
import ../share/label { Label }
import ../share/notice_period { NoticeHours }

pub type Title = Text
  where not it.is_blank() and it.char_count() <= 60, "Enter a name of up to 60 characters."

pub type ShortText = Text where it.char_count() <= 60, "Keep this to 60 characters."
pub type Note = Text where it.char_count() <= 300, "Keep the note to 300 characters."
pub type Minutes = Int where 5 <= it <= 720, "Enter from 5 to 720 minutes."
pub type Places = Int where 1 <= it <= 500, "Enter from 1 to 500 places."

// What staff enter about a class, all of which any member may see. `day` and `time` are what the
// studio's own calendar and clock show, and `zone` names its time zone.
pub data Details {
  title: Title,
  instructor: ShortText = "",
  room: ShortText = "",
  day: time.Date,
  time: time.TimeOfDay,
  zone: ShortText = "UTC",
  minutes: Minutes = 60,
  places: Places = 12,
  note: Note = "",
}

// What a class has in common with its other weeks: its name, weekday, time and time zone.
pub type WeeklyTime = (Text, Int, time.TimeOfDay, Text)

pub fn Details.weekly_time(self) -> WeeklyTime { (@title, @day.weekday(), @time, @zone) }

// This week's details, with whatever differs between another week's `was` and `edited`.
pub fn Details.with_changes(self, was: Details, edited: Details) -> Details {
  Details {
    title: carried(@title, was.title, edited.title),
    instructor: carried(@instructor, was.instructor, edited.instructor),
    room: carried(@room, was.room, edited.room),
    day: @day,
    time: carried(@time, was.time, edited.time),
    zone: carried(@zone, was.zone, edited.zone),
    minutes: carried(@minutes, was.minutes, edited.minutes),
    places: carried(@places, was.places, edited.places),
    note: carried(@note, was.note, edited.note),
  }
}

fn carried<T: Equal + Copy>(own: T, was: T, edited: T) -> T {
  if edited == was { own } else { edited }
}

pub data Class { details: Details, starts: Moment }

pub fn Class.label(self, id: Str) -> Label {
  Label { id, title: @details.title, day: @details.day, time: @details.time }
}

pub fn is_short_notice(starts: Moment, hours: NoticeHours, now: Moment) -> Bool {
  starts - now <= 1h * hours
}

const max_days_ahead = 365

// Its date is at most 365 days after today's, in its own time zone.
pub spec fn is_within_a_year(details: Details, now: Moment) -> Bool {
  tzdata.load(details.zone) is some(its_zone)
    and details.day.day_number() <= its_zone.to_local(now).date.day_number() + 365
}

// Works out when the class starts, and refuses a time that has passed, never comes or is too far
// ahead. A class may keep its `saved_day`, however far off that is.
pub fn scheduled(details: Details, now: Moment, saved_day: time.Date? = none) -> Class {
  claim if succeeds { now < result.starts and identical(result.details, details) }
  claim if succeeds { saved_day == details.day or is_within_a_year(details, now) }

  studio_zone = tzdata.load(details.zone)
    else fail calls.invalid("Choose a time zone, such as Europe/London.", field: "zone")

  days_ahead = details.day.day_number() - studio_zone.to_local(now).date.day_number()
  if days_ahead > max_days_ahead and saved_day != details.day {
    fail calls.invalid("A class can be up to {max_days_ahead} days ahead.", field: "day")
  }

  starts = start_of(details, studio_zone)
  if starts <= now {
    fail calls.invalid("That date and time have already passed.", field: "day")
  }

  Class { details, starts }
}

fn start_of(details: Details, studio_zone: zone.Zone) -> Moment {
  match studio_zone.to_moment(zone.LocalTime { date: details.day, time: details.time }) {
    :unique(starts) | :ambiguous(starts, _) => starts
    :skipped(_, _) =>
      fail calls.invalid("The clocks skip that time on {details.day}.", field: "time")
  }
}
