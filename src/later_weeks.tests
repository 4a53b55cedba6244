// Edits that go to a class's later weeks too.
import tasks
import server/scenarios { TestClient, move_clock }
import ../share/label { Label }
import ./classes
import ./helpers/accounts { invited, joined, signed_in }
import ./helpers/asking { ask, asker, cancel, standings }
import ./helpers/class_edits { Detail, alter, change, change_weeks, changing_weeks }
import ./helpers/clocks { on_tuesday, set_clock, time_at }
import ./helpers/inbox { headlines, told }
import ./helpers/publishing {
  all_details, details_of, five_tuesdays, published, published_weeks, with_kim,
}
import ./main { play }
import ./moves
import ./rosters
import ./timetable

with scenarios

fn weeks_after(staff: TestClient, label: Label) -> Int {
  staff.send(Server.rosters.of_class(label.id)).later_weeks
}

test "a class's later weeks share its name, weekday, time and zone, however they were published" {
  play(() => {
    admin = signed_in("admin")
    weeks = five_tuesdays(admin)
    expect weeks.map(it => weeks_after(admin, it)) == [4, 3, 2, 1, 0]

    for other in [
      with_kim("Spin", "2027-04-06"),
      with_kim("yoga", "2027-04-06"),
      with_kim("Yoga", "2027-04-07"),
      with_kim("Yoga", "2027-04-06", at: "18:01"),
      Details { ..with_kim("Yoga", "2027-04-06"), zone: "Europe/Lisbon" },
    ] {
      _ = published(admin, other)
    }

    expect weeks_after(admin, weeks[4]) == 0
    _ = published(admin, Details { ..with_kim("Yoga", "2028-02-29"), instructor: "Lee", places: 3 })
    expect weeks_after(admin, weeks[4]) == 1

    change(admin, weeks[2], it => { it.title = "Flow" })
    expect weeks.map(it => weeks_after(admin, it)) == [4, 3, 0, 2, 1]
  })
}

test "a second class at the same weekly time is a later week of earlier dates, but not of its own" {
  play(() => {
    admin = signed_in("admin")
    weeks = five_tuesdays(admin)
    second = published(admin, Details { ..with_kim("Yoga", "2027-03-23"), room: "Loft" })
    expect (weeks + [second]).map(it => weeks_after(admin, it)) == [5, 4, 3, 1, 0, 1]
  })
}

// ## Changing them

test "an edit passes over other weekly times, and leaves a later week its own room" {
  play(() => {
    admin = signed_in("admin")
    weeks = five_tuesdays(admin)
    change(admin, weeks[2], it => { it.room = "Loft" })
    change(admin, weeks[3], it => { it.time = time_at("17:00") })
    for (title, day) in [("Yoga", "2027-03-11"), ("Yoga", "2027-04-13"), ("Spin", "2027-03-09")] {
      _ = published(admin, with_kim(title, day))
    }

    expect weeks_after(admin, weeks[0]) == 4
    expect change_weeks(admin, weeks[0], it => { it.instructor = "Lee" }) == 5
    expect all_details(admin).map(it => "{it.day} {it.title} {it.instructor} {it.room}") == [
      "2027-03-02 Yoga Lee Hall",
      "2027-03-09 Yoga Lee Hall",
      "2027-03-09 Spin Kim Hall",
      "2027-03-11 Yoga Kim Hall",
      "2027-03-16 Yoga Lee Loft",
      "2027-03-23 Yoga Kim Hall",
      "2027-03-30 Yoga Lee Hall",
      "2027-04-13 Yoga Lee Hall",
    ]
  })
}

test "each detail goes to the later weeks by itself, over a week's own value" {
  play(() => {
    admin = signed_in("admin")
    weeks = five_tuesdays(admin)
    change(admin, weeks[3], it => {
      it = Details { ..it, instructor: "Lee", room: "Loft", minutes: 45, places: 6, note: "Quiet." }
    })

    detail = Detail.all[each(0..Detail.all.size)]
    var expected = all_details(admin)
    for week in 1..5 { alter(edit expected[week], detail) }
    expect change_weeks(admin, weeks[1], it => alter(edit it, detail)) == 4
    expect all_details(admin) == expected
  })
}

test "a new time goes by the studio's clock on each date" {
  play(() => {
    weeks = five_tuesdays(signed_in("admin"))
    change_weeks(signed_in("admin"), weeks[3], it => { it.time = time_at("19:30") })
    for (week, starts) in [(3, "2027-03-23T19:30:00Z"), (4, "2027-03-30T18:30:00Z")] {
      set_clock(starts)
      move_clock(-1m)
      (admin, reading) = (signed_in("admin"), Server.rosters.of_class(weeks[week].id))
      expect admin.send(reading).listing.label.time == time_at("19:30")
      expect not admin.send(reading).has_started
      move_clock(1m)
      expect admin.send(reading).has_started
    }
  })
}

test "a new name goes to the weeks that had the old one, which splits them from the earlier ones" {
  play(() => {
    admin = signed_in("admin")
    weeks = five_tuesdays(admin)
    _ = published(admin, with_kim("Flow", "2027-04-06"))
    change_weeks(admin, weeks[2], it => { it = Details { ..it, title: "Flow", places: 8 } })
    expect all_details(admin).map(it => "{it.title} {it.places}")
      == ["Yoga 12", "Yoga 12", "Flow 8", "Flow 8", "Flow 8", "Flow 12"]
    expect weeks_after(admin, weeks[0]) == 1
  })
}

test "members keep their places, and get one update for their weeks that changed" {
  play(() => {
    admin = signed_in("admin")
    weeks = five_tuesdays(admin)
    change(admin, weeks[3], it => { it.room = "Loft" })
    (ann, bo, cy) = (asker("ann", [weeks[1]]), asker("bo", [weeks[0]]), asker("cy", [weeks[3]]))
    ask(ann, [weeks[2]])
    expect change_weeks(admin, weeks[1], it => { it.room = "Loft" }) == 3
    expect standings(ann) == ["Yoga held", "Yoga held"]
    expect told(ann) == ["Yoga has changed on Tue, Mar 9 and Tue, Mar 16. Its room is now Loft."]
    expect headlines(ann) == ["A change to Yoga on 2 dates"]
    expect told(bo).is_empty() and told(cy).is_empty()
  })
}

test "added places go to those who are waiting for any week, in the order that they asked" {
  play(() => {
    admin = signed_in("admin")
    [first, second] = published_weeks(admin, details_of("Yoga"), 2) else never
    _ = (asker("ann", [first]), asker("al", [second]))
    members = [asker("bo", [second, first]), asker("cy", [second]), asker("di", [first])]
    change_weeks(admin, first, it => { it.places = 2 })
    expect members.flat_map(standings) == ["Yoga held", "Yoga not needed", "Yoga 1/1", "Yoga held"]
    expect told(members[0]) == ["Your turn came for Yoga on Tue, Mar 9 at 6:00 PM."]
  })
}

// ## Notice periods

// Yoga has one place on March 2 and on March 30. Ann and Cy have those.
fn two_full_weeks(staff: TestClient) -> List<Label> {
  weeks =
    ["2027-03-02", "2027-03-30"].map(day => published(staff, with_kim("Yoga", day, places: 1)))

  _ = (asker("ann", [weeks[0]]), asker("cy", [weeks[1]]))
  weeks
}

test "notice periods go by the new times, when the same edit adds places" {
  play(() => {
    admin = signed_in("admin")
    weeks = two_full_weeks(admin)
    (bo, di) = (asker("bo", weeks, hours: 2), asker("di", [weeks[0]], hours: 2))
    on_tuesday("15:00")
    change_weeks(admin, weeks[0], it => {
      it = Details { ..it, time: time_at("16:00"), places: 2 }
    })

    expect standings(bo) == ["Yoga offered", "Yoga held"] and standings(di) == ["Yoga offered"]
    expect headlines(di) == ["A place is open in Yoga", "A change to Yoga on Tue, Mar 2 at 6:00 PM"]
  })
}

test "moving the weeks later lets those in the first move up, and the log names that week" {
  play(() => {
    admin = signed_in("admin")
    weeks = five_tuesdays(admin)
    barre = published(admin, details_of("Barre", day: "2027-03-04"))
    (ann, bo) = (asker("ann", [barre]), asker("bo", [barre, weeks[0]], hours: 2))
    on_tuesday("17:00")
    cancel(ann)
    change_weeks(admin, weeks[0], it => { it.time = time_at("20:00") })
    expect standings(bo) == ["Barre held", "Yoga not needed"]
    expect admin.send(Server.moves.latest()).map(it => copy it.cause)
      == [some(:moved_later(Label { ..weeks[0], time: time_at("20:00") }))]
  })
}

test "the log doesn't say that a class was moved later if only a later week was" {
  play(() => {
    admin = signed_in("admin")
    weeks = two_full_weeks(admin)
    bo = asker("bo", weeks, hours: 2)
    on_tuesday("17:00")

    // London is on UTC until March 28.
    change_weeks(admin, weeks[0], it => { it = Details { ..it, zone: "UTC", places: 2 } })
    expect standings(bo) == ["Yoga offered", "Yoga held"]
    expect admin.send(Server.moves.latest()).map(it => copy it.cause) == [none]
  })
}

// ## Refusals

test "the date can't be changed for several weeks, and a member can't change any" {
  play(() => {
    (admin, ann) = (signed_in("admin"), joined("ann"))
    (weeks, before) = (five_tuesdays(admin), all_details(admin))
    days = each(1, 7)
    expect change_weeks(admin, weeks[1], it => {
      it.day = it.day.plus_days(days) else never
      it.instructor = "Lee"
    }) fails e and e.message == "Change the date for one week at a time."

    expect ann.send(changing_weeks(admin, weeks[1], it => { it.instructor = "Lee" })) fails e
      and e.kind is :forbidden
    expect all_details(admin) == before
  })
}

fn more_than_one_on(day: Str) -> Text {
  "There's more than one Yoga at this time on {day}. Change one week at a time."
}

test "a class that runs in two rooms at once is changed one week at a time" {
  play(() => {
    (admin, hall) = (signed_in("admin"), with_kim("Yoga", "2027-03-02"))
    first_id = copy admin.send(Server.classes.publish(hall, 3))[0]
    _ = admin.send(Server.classes.publish(Details { ..hall, room: "Loft", instructor: "Max" }, 3))
    classes = admin.send(Server.timetable.upcoming())
    first = copy (classes.first_where(it => it.label.id == first_id) else never).label
    members = [asker("ann", [first]), asker("bo", [classes[5].label])]
    before = all_details(admin)

    expect change_weeks(admin, first, it => { it.instructor = "Lee" }) fails e
      and e.message == more_than_one_on("2027-03-02")
    expect all_details(admin) == before and members.flat_map(told).is_empty()

    change(admin, first, it => { it.instructor = "Lee" })
    expect all_details(admin)
      == before.map(it => if it == hall { Details { ..hall, instructor: "Lee" } } else { copy it })
  })
}

test "one date with a second class stops the edits that reach it, but not those of later weeks" {
  play(() => {
    admin = signed_in("admin")
    weeks = five_tuesdays(admin)
    loft = published(admin, Details { ..with_kim("Yoga", "2027-03-09"), room: "Loft" })
    for label in [weeks[0], weeks[1], loft] {
      expect change_weeks(admin, label, it => { it.instructor = "Lee" }) fails e
        and e.message == more_than_one_on("2027-03-09")
    }

    expect change_weeks(admin, weeks[2], it => { it.instructor = "Lee" }) == 3
    expect all_details(admin).map(it => copy it.instructor).join(" ") == "Kim Kim Kim Lee Lee Lee"
  })
}

test "no week changes if a later one has too many people for its new number of places" {
  play(() => {
    admin = signed_in("admin")
    (weeks, before) = (five_tuesdays(admin), all_details(admin))
    (ann, _) = (asker("ann", [weeks[3]]), asker("bo", [weeks[3]]))
    expect change_weeks(admin, weeks[0], it => {
      it = Details { ..it, room: "Loft", places: 1 }
    }) fails e
      and e.message == "2 places are taken on 2027-03-23, and nobody can be made to give one up."
    expect all_details(admin) == before and told(ann).is_empty()
    expect change_weeks(admin, weeks[0], it => { it.places = 2 }) == 5
  })
}

// Yoga has two places on March 2 and on March 9. Ann and Bo have those on March 2.
fn full_first_week(staff: TestClient) -> Label {
  weeks =
    ["2027-03-02", "2027-03-09"].map(day => published(staff, with_kim("Yoga", day, places: 2)))

  _ = (asker("ann", [weeks[0]]), asker("bo", [weeks[0]]))
  weeks[0]
}

test "too few places are refused at their field, with the date only if the box is ticked" {
  play(() => {
    admin = signed_in("admin")
    yoga = full_first_week(admin)
    expect change(admin, yoga, it => { it.places = 1 }) fails e
      and e.message == "2 places are taken, and nobody can be made to give one up."
      and e.field == "places"
    expect change_weeks(admin, yoga, it => { it.places = 1 }) fails e
      and e.message == "2 places are taken on 2027-03-02, and nobody can be made to give one up."
      and e.field == "places"
  })
}

test "a rename can make twins, whose refusal comes after a new date's and before too few places'" {
  play(() => {
    admin = signed_in("admin")
    (yoga, flow) = (full_first_week(admin), published(admin, with_kim("Flow", "2027-03-09")))
    expect change_weeks(admin, flow, it => { it.title = "Yoga" }) == 1
    expect change_weeks(admin, yoga, it => { it.places = 1 }) fails e
      and e.message == more_than_one_on("2027-03-09")
    expect change_weeks(admin, yoga, it => { it.day = it.day.plus_days(1) else never }) fails e
      and e.message == "Change the date for one week at a time."
  })
}

test "no week changes if the clocks skip the new time on a later one" {
  play(() => {
    admin = signed_in("admin")
    sundays = ["2027-03-21", "2027-03-28"].map(day => published(admin, with_kim("Yoga", day)))
    before = all_details(admin)
    expect change_weeks(admin, sundays[0], it => { it.time = time_at("01:30") }) fails e
      and e.message == "The clocks skip that time on 2027-03-28."
    expect all_details(admin) == before
  })
}

test "later weeks can't be changed from a class that has started, or to a time that has passed" {
  play(() => {
    (weeks, before) = (five_tuesdays(signed_in("admin")), all_details(signed_in("admin")))
    set_clock("2027-03-02T12:00:00Z")
    admin = signed_in("admin")
    expect change_weeks(admin, weeks[0], it => { it.time = time_at("11:00") }) fails e
      and e.message == "That date and time have already passed."
    move_clock(6h)
    expect change_weeks(admin, weeks[0], it => { it.room = "Loft" }) fails e
      and e.message == "Yoga has already started."
    expect all_details(admin) == before[1..]
  })
}

test "a later week that's already over 365 days ahead is changed with the rest" {
  play(() => {
    admin = signed_in("admin")
    weeks = ["2027-03-02", "2028-02-29"].map(day => published(admin, with_kim("Yoga", day)))
    set_clock("2027-01-08T12:00:00Z")
    expect change_weeks(signed_in("admin"), weeks[0], it => { it.room = "Loft" }) == 2
  })
}

test "an edit from a screen that's out of date doesn't spread or undo a colleague's" {
  play(() => {
    admin = signed_in("admin")
    weeks = five_tuesdays(admin)
    call = changing_weeks(admin, weeks[0], it => { it.instructor = "Lee" })
    change(invited("sam", :staff).0, weeks[0], it => { it.room = "Loft" })
    before = all_details(admin)
    expect admin.send(call) fails e and e.code == "changed_elsewhere"
    expect all_details(admin) == before
  })
}

test "if the weeks are made smaller as someone asks for one, either all shrink or they get a place" {
  set_time_limit(2m)
  play(() => {
    (admin, bo) = (signed_in("admin"), joined("bo"))
    weeks = five_tuesdays(admin)
    asker("ann", [weeks[3]])
    shrinking = changing_weeks(admin, weeks[0], it => { it.places = 1 })
    [is_shrunk, has_place] = simulate(only: [], () => tasks.map_index(2, i => if i == 0 {
      admin.post_call(shrinking).status() < 300
    } else {
      ask(bo, [weeks[3]]).place is not none
    })) else never

    expect is_shrunk != has_place
    expect all_details(admin).all(it => it.places == if is_shrunk { 1 } else { 12 })
  })
}
