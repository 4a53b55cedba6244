// The classes in a scene.
import time
import server/scenarios { TestClient }
import ../../share/label { Label }
import ../class { Details }
import ../classes
import ../timetable
import ./accounts { signed_in }

pub fn details_of(
  title: Str,
  places: Int = 1,
  day: Str = "2027-03-02",
  at: Str = "18:00",
) -> Details {
  Details {
    title,
    day: time.Date.parse(day) else never,
    time: time.TimeOfDay.parse(at) else never,
    places,
  }
}

pub fn with_kim(title: Str, day: Str, at: Str = "18:00", places: Int = 12) -> Details {
  Details {
    ..details_of(title, places: places, day: day, at: at),
    instructor: "Kim",
    room: "Hall",
    zone: "Europe/London",
  }
}

pub const long_title = "Restorative Yoga and Guided Meditation for Absolute Beginner"

pub const too_far = "A class can be up to 365 days ahead."

pub fn published(staff: TestClient, details: Details) -> Label {
  ids = staff.send(Server.classes.publish(details, 1))
  Label { id: ids[0], title: details.title, day: details.day, time: details.time }
}

// Returns their labels as the timetable shows them, with the earliest first.
pub fn published_weeks(staff: TestClient, details: Details, weeks: Int) -> List<Label> {
  ids = staff.send(Server.classes.publish(details, weeks))
  labels = staff.send(Server.timetable.upcoming()).map(it => copy it.label)
  labels.filter(label => ids.has(label.id))
}

// Publishes Yoga on Tuesday, Spin on Wednesday and Barre on Thursday, each with one place.
pub fn three_classes() -> (Label, Label, Label) {
  admin = signed_in("admin")
  (
    published(admin, details_of("Yoga")),
    published(admin, details_of("Spin", day: "2027-03-03")),
    published(admin, details_of("Barre", day: "2027-03-04")),
  )
}

// What the page calls those three.
pub const yoga_name = "Yoga (Tue, Mar 2, 6:00 PM)"
pub const spin_name = "Spin (Wed, Mar 3, 6:00 PM)"
pub const barre_name = "Barre (Thu, Mar 4, 6:00 PM)"

// Publishes Yoga for March 2, 9, 16, 23 and 30. The clocks go forward on March 28.
pub fn five_tuesdays(staff: TestClient) -> List<Label> {
  published_weeks(staff, with_kim("Yoga", "2027-03-02"), 5)
}

pub fn all_details(member: TestClient) -> List<Details> {
  member.send(Server.timetable.upcoming()).map(it => copy it.details)
}
