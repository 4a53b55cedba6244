import tasks
import time
import server/scenarios { TestClient, wait }
import ../share/label { Label }
import ./helpers/accounts { invited, joined, signed_in }
import ./helpers/asking { ask, asker, standings }
import ./helpers/casts { chain_of_four }
import ./helpers/class_edits { change }
import ./helpers/clocks { set_clock }
import ./helpers/publishing { details_of, published, three_classes, too_far }
import ./main { play }
import ./requests
import ./timetable

with scenarios

fn listed(member: TestClient) -> List<Text> {
  member.send(Server.timetable.upcoming()).map(it => "{it.details.title} {it.details.day}")
}

test "a class can be published for several weeks, and the timetable goes by time" {
  play(() => {
    admin = signed_in("admin")
    _ = admin.send(Server.classes.publish(details_of("Yoga"), 2))
    _ = published(admin, details_of("Spin", day: "2027-03-04"))
    expect listed(joined("ann")) == ["Yoga 2027-03-02", "Spin 2027-03-04", "Yoga 2027-03-09"]
  })
}

test "a class leaves the timetable when it starts in its own time zone" {
  play(() => {
    admin = signed_in("admin")
    early = details_of("Yoga", day: "2027-03-01", at: "05:00")
    _ = published(admin, Details { ..early, zone: "America/New_York" })  // That's 10:00 UTC.
    wait(55m)
    expect listed(admin) == ["Yoga 2027-03-01"]
    wait(5m)
    expect listed(admin).is_empty()
  })
}

test "a class at a time that comes twice in one night starts at the first" {
  play(() => {
    at_night = details_of("Yoga", day: "2027-10-31", at: "01:30")
    _ = published(signed_in("admin"), Details { ..at_night, zone: "Europe/London" })
    set_clock("2027-10-31T00:29:00Z")
    admin = signed_in("admin")
    expect listed(admin) == ["Yoga 2027-10-31"]
    set_clock("2027-10-31T00:30:00Z")
    expect listed(admin).is_empty()
  })
}

test "a class needs a time that's still to come, or none of its weeks are published" {
  play(() => {
    admin = signed_in("admin")
    expect published(admin, details_of("Yoga", day: "2027-03-01", at: "09:00")) fails e
      and e.message == "That date and time have already passed."
    expect published(admin, Details { ..details_of("Yoga"), zone: "Mars" }) fails e
      and e.message == "Choose a time zone, such as Europe/London."

    at_night = Details {
      ..details_of("Yoga", day: "2027-03-21", at: "02:30"),
      zone: "Europe/Berlin",
    }

    expect admin.send(Server.classes.publish(at_night, 2)) fails e
      and e.message == "The clocks skip that time on 2027-03-28."
    expect listed(admin).is_empty()
  })
}

test "a member can't publish a class" {
  play(() => {
    expect published(joined("ann"), details_of("Yoga")) fails e and e.kind is :forbidden
  })
}

test "time zones are found by part of their name, and a long text finds none at once" {
  play(() => {
    admin = signed_in("admin")
    expect admin.send(Server.classes.zones_like("new york")) == ["America/New_York"]
    expect admin.send(Server.classes.zones_like("é".repeat(900_000))).is_empty()
  })
}

// ## Changing a class

test "added places go to the people who are waiting, whose old places are passed on" {
  play(() => {
    (yoga, spin, barre) = three_classes()
    (_, bo, cy, di) = chain_of_four(yoga, spin, barre)
    ed = asker("ed", [yoga, barre])
    change(signed_in("admin"), yoga, it => { it.places = 3 })
    expect standings(bo) == ["Yoga held", "Spin not needed"]
    expect standings(cy) == ["Spin held", "Barre not needed"]
    expect standings(di) == ["Yoga held", "Barre not needed"]
    expect standings(ed) == ["Yoga 1/1", "Barre held"]
  })
}

test "staff can't take a place away by shrinking a class or removing it" {
  play(() => {
    admin = signed_in("admin")
    yoga = published(admin, details_of("Yoga", places: 3))
    _ = (asker("ann", [yoga]), asker("bo", [yoga]))
    change(admin, yoga, it => { it.places = 2 })
    expect change(admin, yoga, it => { it.places = 1 }) fails e
      and e.message.starts_with("2 places are taken")
    expect admin.send(Server.classes.remove(Seen.of(yoga))) fails e
      and e.message.starts_with("Someone has a place")
  })
}

test "staff can't end a request by moving its class into the past" {
  play(() => {
    ((yoga, spin, _), admin) = (three_classes(), signed_in("admin"))
    (_, bo) = (asker("ann", [spin]), asker("bo", [spin, yoga]))
    expect change(admin, yoga, it => { it.day = it.day.plus_days(-2) else never }) fails e
      and e.message == "That date and time have already passed."
    expect standings(bo) == ["Spin 1/1", "Yoga held"]
  })
}

test "a class that was only someone's backup can be removed" {
  play(() => {
    (yoga, spin, barre) = three_classes()
    ann = asker("ann", [yoga, spin, barre])
    signed_in("admin").send(Server.classes.remove(Seen.of(spin)))
    expect standings(ann) == ["Yoga held", "Barre not needed"]
  })
}

test "a class that has been moved can't be asked for at its old time" {
  play(() => {
    (yoga, _, _) = three_classes()
    change(signed_in("admin"), yoga, it => { it.time = it.time.plus(1h) })
    expect ask(joined("ann"), [yoga]) fails e and e.message.contains("has just changed")
  })
}

test "a member can't change or remove a class, and nor can staff once it has started" {
  play(() => {
    (yoga, _, _) = three_classes()
    moving = Server.classes.update(
      yoga.id,
      Edit.of(details_of("Yoga"), details_of("Yoga", day: "2027-04-01")),
    )
    (removing, ann) = (Server.classes.remove(Seen.of(yoga)), joined("ann"))
    expect ann.send(moving) fails e and e.kind is :forbidden
    expect ann.send(removing) fails e and e.kind is :forbidden

    wait(33h)
    admin = signed_in("admin")
    expect admin.send(moving) fails e and e.message == "Yoga has already started."
    expect admin.send(removing) fails e and e.message == "Yoga has already started."
  })
}

test "an edit from a screen that's out of date doesn't undo a colleague's" {
  play(() => {
    ((yoga, _, _), admin) = (three_classes(), signed_in("admin"))
    change(invited("sam", :staff).0, yoga, it => { it.places = 9 })
    renaming = Edit.of(details_of("Yoga"), details_of("Hot Yoga"))
    expect admin.send(Server.classes.update(yoga.id, renaming)) fails e
      and e.code == "changed_elsewhere"
  })
}

test "if a class is removed as someone asks for it, just one of them succeeds" {
  play(() => {
    simulate(only: [], () => {
      ((yoga, _, _), admin, ann) = (three_classes(), signed_in("admin"), joined("ann"))
      (removing, asking) =
        (Server.classes.remove(Seen.of(yoga)), Server.requests.make(Seen.of([yoga])))
      replies = tasks.map_index(2, i => if i == 0 {
        admin.post_call(removing)
      } else {
        ann.post_call(asking)
      })

      expect replies.count(reply => reply.status() < 300) == 1
      expect listed(ann).has("Yoga 2027-03-02") == (standings(ann) == ["Yoga held"])
    })
  })
}

// ## How far ahead

fn move_to(staff: TestClient, label: Label, day: Str) {
  change(staff, label, it => { it.day = time.Date.parse(day) else never })
}

test "a class can be up to 365 days ahead, and so can the last week of a series" {
  play(() => {
    set_clock("2027-01-08T12:00:00Z")
    admin = signed_in("admin")
    yoga = published(admin, details_of("Yoga", day: "2028-01-08"))
    for day in ["2028-01-09", "2028-03-02", "9999-12-31"] {
      expect published(admin, details_of("Spin", day: day)) fails e and e.message == too_far
      expect move_to(admin, yoga, day) fails e and e.message == too_far
    }

    _ = admin.send(Server.classes.publish(details_of("Barre", day: "2028-01-01"), 2))
    expect admin.send(Server.classes.publish(details_of("Spin", day: "2028-01-02"), 2)) fails e
      and e.message == too_far
    expect listed(admin) == ["Barre 2028-01-01", "Yoga 2028-01-08", "Barre 2028-01-08"]
  })
}

test "the 365 days are counted from today in the class's own time zone, leap day and all" {
  (now, zone, last, next) = each(
    ("2027-01-08T12:00:00Z", "Pacific/Auckland", "2028-01-09", "2028-01-10"),
    ("2027-01-08T07:50:00Z", "America/Los_Angeles", "2028-01-07", "2028-01-08"),
    ("2027-03-01T23:50:00Z", "UTC", "2028-02-29", "2028-03-01"),
  )
  play(() => {
    set_clock(now)
    admin = signed_in("admin")
    _ = published(admin, Details { ..details_of("Yoga", day: last, at: "23:59"), zone })
    expect published(admin, Details { ..details_of("Yoga", day: next, at: "00:00"), zone }) fails e
      and e.message == too_far
  })
}

test "a class that's already further off can be edited, if its date stays or comes within a year" {
  play(() => {
    yoga = published(signed_in("admin"), details_of("Yoga", day: "2028-02-20"))
    set_clock("2027-01-08T12:00:00Z")
    admin = signed_in("admin")
    change(admin, yoga, it => {
      it.time = it.time.plus(1h)
      it.zone = "Europe/Berlin"
    })

    expect move_to(admin, yoga, each("2028-02-21", "2028-01-09")) fails e and e.message == too_far
    move_to(admin, yoga, "2028-01-08")
    expect listed(admin) == ["Yoga 2028-01-08"]
  })
}
