import time
import server/scenarios { TestClient, wait }
import ./account { joined, signed_in }
import ./class { Label }
import ./main { play }
import ./timetable

with scenarios

// A scene starts on Monday, March 1, 2027, just after 09:00 UTC.
pub fn details_of(
  title: Str,
  places: Int = 1,
  day: Str = "2027-03-02",
  at: Str = "18:00",
) -> Details {
  Details {
    title,
    day: time.Date.parse(day) else never,
    time: time.TimeOfDay.parse(at) else never,
    places,
  }
}

pub fn published(staff: TestClient, details: Details) -> Label {
  ids = staff.send(Server.classes.publish(details, 1))
  Label { id: ids[0], title: details.title, day: details.day, time: details.time }
}

// Publishes Yoga on Tuesday, Spin on Wednesday and Barre on Thursday, each with one place.
pub fn three_classes() -> (Label, Label, Label) {
  admin = signed_in("admin")
  (
    published(admin, details_of("Yoga")),
    published(admin, details_of("Spin", day: "2027-03-03")),
    published(admin, details_of("Barre", day: "2027-03-04")),
  )
}

fn listed(member: TestClient) -> List<Text> {
  member.send(Server.timetable.upcoming()).map(it => "{it.details.title} {it.details.day}")
}

test "a class can be published for several weeks, and the timetable goes by time" {
  play(() => {
    admin = signed_in("admin")
    _ = admin.send(Server.classes.publish(details_of("Yoga"), 2))
    _ = published(admin, details_of("Spin", day: "2027-03-04"))
    expect listed(joined("ann")) == ["Yoga 2027-03-02", "Spin 2027-03-04", "Yoga 2027-03-09"]
  })
}

test "a class leaves the timetable when it starts in its own time zone" {
  play(() => {
    admin = signed_in("admin")
    early = details_of("Yoga", day: "2027-03-01", at: "05:00")
    _ = published(admin, Details { ..early, zone: "America/New_York" })  // That's 10:00 UTC.
    wait(55m)
    expect listed(admin) == ["Yoga 2027-03-01"]
    wait(5m)
    expect listed(admin).is_empty()
  })
}

test "a class needs a time that's still to come, or none of its weeks are published" {
  play(() => {
    admin = signed_in("admin")
    expect published(admin, details_of("Yoga", day: "2027-03-01", at: "09:00")) fails e
      and e.message == "That date and time have already passed."
    expect published(admin, Details { ..details_of("Yoga"), zone: "Mars" }) fails e
      and e.message == "Choose a time zone, such as Europe/London."

    at_night = Details {
      ..details_of("Yoga", day: "2027-03-21", at: "02:30"),
      zone: "Europe/Berlin",
    }

    expect admin.send(Server.classes.publish(at_night, 2)) fails e
      and e.message == "The clocks skip that time on 2027-03-28."
    expect listed(admin).is_empty()
  })
}

test "a member can't publish a class" {
  play(() => {
    expect published(joined("ann"), details_of("Yoga")) fails e and e.kind is :forbidden
  })
}
