// Edits that go to a class's later weeks too.
import server/scenarios { TestClient }
import ./account { signed_in }
import ./class { Details, Label }
import ./classes { change, details_of, published }
import ./main { play }
import ./rosters
import ./timetable

with scenarios

pub fn with_kim(title: Str, day: Str, at: Str = "18:00") -> Details {
  Details {
    ..details_of(title, places: 12, day: day, at: at),
    instructor: "Kim",
    room: "Hall",
    zone: "Europe/London",
  }
}

// Publishes Yoga for March 2, 9, 16, 23 and 30. The clocks go forward on March 28.
pub fn five_tuesdays(staff: TestClient) -> List<Label> {
  _ = staff.send(Server.classes.publish(with_kim("Yoga", "2027-03-02"), 5))
  staff.send(Server.timetable.upcoming()).map(it => copy it.label)
}

fn weeks_after(staff: TestClient, label: Label) -> Int {
  staff.send(Server.rosters.of_class(label.id)).later_weeks
}

test "a class's later weeks share its name, weekday, time and zone, however they were published" {
  play(() => {
    admin = signed_in("admin")
    weeks = five_tuesdays(admin)
    expect weeks.map(it => weeks_after(admin, it)) == [4, 3, 2, 1, 0]

    for other in [
      with_kim("Spin", "2027-04-06"),
      with_kim("yoga", "2027-04-06"),
      with_kim("Yoga", "2027-04-07"),
      with_kim("Yoga", "2027-04-06", at: "18:01"),
      Details { ..with_kim("Yoga", "2027-04-06"), zone: "Europe/Lisbon" },
    ] {
      _ = published(admin, other)
    }

    expect weeks_after(admin, weeks[4]) == 0
    _ = published(admin, Details { ..with_kim("Yoga", "2028-02-29"), instructor: "Lee", places: 3 })
    expect weeks_after(admin, weeks[4]) == 1

    change(admin, weeks[2], it => { it.title = "Flow" })
    expect weeks.map(it => weeks_after(admin, it)) == [4, 3, 0, 2, 1]
  })
}

test "a second class in the same slot is a later week of earlier dates, but not of its own" {
  play(() => {
    admin = signed_in("admin")
    weeks = five_tuesdays(admin)
    second = published(admin, Details { ..with_kim("Yoga", "2027-03-23"), room: "Loft" })
    expect (weeks + [second]).map(it => weeks_after(admin, it)) == [5, 4, 3, 1, 0, 1]
  })
}
