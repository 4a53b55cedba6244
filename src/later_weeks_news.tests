// What members are told of an edit that reaches several weeks.
import server/scenarios { checkpoint, wait }
import ./account { joined, signed_in }
import ./class { Details }
import ./classes { change, details_of, published }
import ./later_weeks { change_weeks, with_kim }
import ./main { play }
import ./requests { ask, asker, cancel }
import ./timetable
import ./updates { headlines, told }

with scenarios

test "three edits of 19 weeks are three updates, and don't crowd out the news of a move" {
  play(() => {
    (admin, ann) = (signed_in("admin"), joined("ann"))
    _ = admin.send(Server.classes.publish(with_kim("Yoga", "2027-03-02"), 19))
    weeks = admin.send(Server.timetable.upcoming()).map(it => copy it.label)
    spin = published(admin, details_of("Spin", day: "2027-03-03"))
    barre = published(admin, details_of("Barre", day: "2027-03-04"))
    bo = asker("bo", [spin])
    for week in weeks { ask(ann, [week]) }
    ask(ann, [spin, barre])

    since = checkpoint()
    change_weeks(admin, weeks[0], it => { it.instructor = "Lee" })
    change_weeks(admin, weeks[0], it => { it.room = "Loft" })
    change_weeks(admin, weeks[0], it => { it.note = "Bring a mat." })
    cancel(bo)
    wait(5m)

    expected = List.filled(3, Text("A change to Yoga on 19 dates")) + ["You have a place in Spin"]
    expect headlines(ann).reversed() == expected
    expect since.outgoing_calls("MAIL ann@example.com").map(it => it.header("subject")) == expected
    expect told(ann)[1].starts_with("Yoga has changed on Tue, Mar 2; Tue, Mar 9; Tue, Mar 16; ")
    expect told(ann)[1].ends_with("; Tue, Jun 29 and Tue, Jul 6. Note: Bring a mat.")
  })
}

test "each member's update counts just their own weeks that changed" {
  play(() => {
    admin = signed_in("admin")
    _ = admin.send(
      Server.classes.publish(Details { ..with_kim("Yoga", "2027-03-02"), places: 1 }, 5)
    )
    weeks = admin.send(Server.timetable.upcoming()).map(it => copy it.label)
    change(admin, weeks[2], it => { it.instructor = "Lee" })
    (cy, ann, bo) = (asker("cy", [weeks[3]]), joined("ann"), joined("bo"))
    for week in [1, 2, 3] { ask(ann, [weeks[week]]) }
    for week in [0, 4] { ask(bo, [weeks[week]]) }

    change_weeks(admin, weeks[1], it => { it.instructor = "Lee" })
    expect headlines(ann) == ["A change to Yoga on 2 dates"]
    expect told(ann)
      == ["Yoga has changed on Tue, Mar 9 and Tue, Mar 23. Its instructor is now Lee."]
    expect headlines(bo) == ["A change to Yoga on Tue, Mar 30 at 6:00 PM"]
    expect headlines(cy) == ["A change to Yoga on Tue, Mar 23 at 6:00 PM"]
    expect told(bo) == ["Its instructor is now Lee."] and told(cy) == told(bo)
  })
}
