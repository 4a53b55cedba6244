import test_tabs { css }
import server/scenarios { becomes_true, move_clock, wait }
import ./classes
import ./helpers/accounts { disable, enable, signed_in }
import ./helpers/asking { asker, cancel, take_late }
import ./helpers/clocks { on_tuesday }
import ./helpers/inbox { told }
import ./helpers/pages { phone_of, read_all }
import ./helpers/publishing {
  barre_name, details_of, long_title, published, spin_name, three_classes,
}
import ./main { play }

with scenarios

test "a roster goes by name, its waiting list goes by turn, and both follow a chain"
    with test_tabs {
  play(() => {
    ((_, spin, barre), admin) = (three_classes(), signed_in("admin"))
    boxing = published(admin, details_of("Boxing", places: 2))
    flo = asker("flo", [spin])
    _ = (asker("ed", [spin, boxing]), asker("di", [boxing]))
    _ = (asker("cy", [spin, boxing, barre]), asker("bo", [boxing]))

    tab = admin.open_tab("/classes")
    tab.click("Boxing")
    expect read_all(tab, "h2") == ["Roster 2 of 2", "Waiting list 2"]
    expect read_all(tab, "#placed .name") == ["di", "ed"]
    expect read_all(tab, "#placed td:nth-child(2)") == ["1st", "2nd"]
    expect read_all(tab, "#placed td:nth-child(3)") == ["", spin_name]
    expect read_all(tab, "#waiting .name") == ["cy", "bo"]
    expect read_all(tab, "#waiting tr:has(.name) > :first-child") == ["1", "2"]
    expect read_all(tab, "#waiting td:nth-child(4)") == [barre_name, "Nothing"]

    cancel(flo)
    expect becomes_true(5s, () => read_all(tab, "#placed .name") == ["cy", "di"])
    expect read_all(tab, "#waiting .name") == ["bo"]
  })
}

test "a roster marks a disabled member, who waits for nothing, until its class starts"
    with test_tabs {
  play(() => {
    ((_, spin, _), admin) = (three_classes(), signed_in("admin"))
    boxing = published(admin, details_of("Boxing", places: 2))
    _ = (asker("ann", [spin]), asker("bo", [spin, boxing]), asker("cy", [spin, boxing]))
    disable(admin, "bo")

    tab = admin.open_tab("/classes/{boxing.id}")
    expect read_all(tab, ".person .badge") == ["Disabled"]
    expect read_all(tab, ".person:has(.badge) .name") == ["bo"]
    expect read_all(tab, "#placed td:nth-child(2)") == ["2nd", "2nd"]
    expect read_all(tab, "#placed td:nth-child(3)") == ["", spin_name]

    enable(admin, "bo")
    expect becomes_true(5s, () => not tab.is_visible("Disabled"))
    expect read_all(tab, "#placed td:nth-child(3)") == [spin_name, spin_name]

    disable(admin, "bo")
    move_clock(33h)
    tab.reload()
    expect read_all(tab, "#placed .name") == ["bo", "cy"] and not tab.is_visible("Disabled")
  })
}

test "a roster lists those who are too late apart, with the earliest first" with test_tabs {
  play(() => {
    ((yoga, spin, _), admin) = (three_classes(), signed_in("admin"))
    _ = (asker("ann", [yoga]), asker("ed", [yoga], hours: 12), asker("bo", [yoga, spin], hours: 2))
    _ = (asker("cy", [yoga]), asker("di", [yoga], hours: 2))
    disable(admin, "di")
    on_tuesday("15:59")
    expect admin.send(Server.rosters.of_class(spin.id)).placed[0].awaited == [yoga]
    tab = admin.open_tab("/classes/{yoga.id}")
    expect read_all(tab, "#waiting .name") == ["bo", "cy"]

    wait(65s)
    expect read_all(tab, "h2") == ["Roster 1 of 1", "Waiting list 1", "Too late to move 2"]
    expect read_all(tab, "#waiting .name") == ["cy"]
    expect read_all(tab, "#too-late .name") == ["ed", "bo"]
    expect read_all(tab, "#too-late td:nth-child(3)") == ["Nothing", spin_name]
    expect admin.send(Server.rosters.of_class(spin.id)).placed[0].awaited.is_empty()
  })
}

test "on a phone, each person on a roster takes two lines at most" with test_tabs {
  play(() => {
    ((yoga, spin, barre), admin) = (three_classes(), signed_in("admin"))
    (long, boxing) =
      (published(admin, details_of(long_title)), published(admin, details_of("Boxing", places: 2)))
    long_name = "wilhelmina-featherstonehaugh-cholmondeley-the-third"
    _ = (asker("ann", [long]), asker("bo", [yoga]), asker(long_name, [long, yoga, boxing]))
    _ = (asker("cy", [boxing]), asker("di", [boxing, spin]), asker("ed", [boxing]))
    asker("flo", [yoga, boxing, barre], hours: 24)
    disable(admin, "cy")
    on_tuesday("09:00")

    tab = phone_of("admin")
    tab.visit("/classes/{boxing.id}")
    line = tab.bounding_box(css("#too-late .name")).height
    rows = tab.bounding_boxes(css("tr:has(.name)"))
    expect rows.size == 5 and rows.all(it => it.height < 3.0 * line and it.x + it.width <= 390.0)
  })
}

test "on a phone, an empty waiting list leaves room for those who are too late" with test_tabs {
  play(() => {
    spin = published(signed_in("admin"), details_of("Spin", day: "2027-03-01", at: "10:00"))
    (ann, bo, _) =
      (asker("ann", [spin]), asker("bo", [spin], hours: 2), asker("di", [spin], hours: 2))

    tab = phone_of("admin")
    tab.visit("/classes/{spin.id}")
    expect read_all(tab, ".name") == ["ann", "bo", "di"]
    (names, bottom_bar) = (tab.bounding_boxes(css(".name")), tab.bounding_box(css("nav")))
    expect names.all(it => it.y >= 0.0 and it.y + it.height <= bottom_bar.y)
    expect read_all(tab, "#waiting > *") == ["Waiting list 0", "Nobody is waiting."]
    expect tab.bounding_box(css("#waiting > :last-child")).height < 1.5 * names[0].height

    cancel(ann)
    take_late(bo, spin)
    expect told(bo)[0] == "You took a place in Spin on Mon, Mar 1 at 10:00 AM."
  })
}

test "a roster lasts after its class starts, when nobody is waiting any more" {
  play(() => {
    (yoga, spin, _) = three_classes()
    _ = (asker("ann", [spin]), asker("bo", [spin, yoga]), asker("cy", [yoga]))
    wait(33h)
    roster = signed_in("admin").send(Server.rosters.of_class(yoga.id))
    expect roster.has_started and roster.waiting.is_empty()
    expect roster.placed.map(it => "{it.name} {it.awaited.size}") == ["bo 0"]
  })
}

test "a waiting list shows how each member ranked that class, and not their place" {
  play(() => {
    (yoga, spin, barre) = three_classes()
    _ = (asker("ann", [yoga]), asker("bo", [yoga, spin]), asker("cy", [spin, yoga, barre]))
    roster = signed_in("admin").send(Server.rosters.of_class(yoga.id))
    expect roster.waiting.map(it => "{it.name} {it.rank}") == ["bo 1", "cy 2"]
  })
}

test "staff publish 26 weeks at once, and are shown the 200 latest classes to have started" {
  play(() => {
    admin = signed_in("admin")
    for hour in 10..18 {
      _ = admin.send(Server.classes.publish(details_of("{hour}", at: "{hour}:00"), 26))
    }

    move_clock(24h * 7 * 26)
    past = signed_in("admin")
      .send(Server.rosters.overview()).past
      .map(it => "{it.details.day} {it.details.title}")
    expect past.size == 200 and past.first() == "2027-08-24 17" and past.last() == "2027-03-09 10"
  })
}

test "a member can't see the roster, even of their own class" {
  play(() => {
    (yoga, _, _) = three_classes()
    expect asker("ann", [yoga]).send(Server.rosters.of_class(yoga.id)) fails e
      and e.kind is :forbidden
  })
}

test "staff add a place from the roster, and see who gets it" with test_tabs {
  play(() => {
    (yoga, _, _) = three_classes()
    for name in ["ann", "cy", "bo"] { asker(name, [yoga]) }
    tab = signed_in("admin").open_tab("/classes/{yoga.id}")
    expect not tab.is_visible("Remove")
    tab.click("Edit")
    tab.type("Places", "2")
    tab.click("Save")
    expect read_all(tab, "#placed .name") == ["ann", "cy"]
    expect read_all(tab, "#waiting .name") == ["bo"]
  })
}

test "staff remove an empty class from its roster" with test_tabs {
  play(() => {
    (_, spin, _) = three_classes()
    tab = signed_in("admin").open_tab("/classes/{spin.id}")
    expect tab.is_visible("Nobody has a place.") and tab.is_visible("Nobody is waiting.")
    tab.click("Remove")
    tab.click("Remove it")
    expect tab.address() == "/classes" and read_all(tab, ".row-link") == ["Yoga", "Barre"]
  })
}
