import test_tabs
import server/scenarios { becomes_true, wait }
import ./account { signed_in }
import ./classes { details_of, published, three_classes }
import ./main { play }
import ./requests { asker, cancel }
import ./timetable { barre_name, read_all, spin_name }

with scenarios

test "a roster goes by name, its waiting list goes by turn, and both follow a chain"
    with test_tabs {
  play(() => {
    ((_, spin, barre), admin) = (three_classes(), signed_in("admin"))
    boxing = published(admin, details_of("Boxing", places: 2))
    flo = asker("flo", [spin])
    _ = (asker("ed", [spin, boxing]), asker("di", [boxing]))
    _ = (asker("cy", [spin, boxing, barre]), asker("bo", [boxing]))

    tab = admin.open_tab("/classes")
    tab.click("Boxing")
    expect read_all(tab, "h2") == ["Roster 2 of 2", "Waiting list 2"]
    expect read_all(tab, "#placed .name") == ["di", "ed"]
    expect read_all(tab, "#placed td:nth-child(2)") == ["1st", "2nd"]
    expect read_all(tab, "#placed td:nth-child(3)") == ["", spin_name]
    expect read_all(tab, "#waiting .name") == ["cy", "bo"]
    expect read_all(tab, "#waiting tr:has(.name) > :first-child") == ["1", "2"]
    expect read_all(tab, "#waiting td:nth-child(4)") == [barre_name, "Nothing"]

    cancel(flo)
    expect becomes_true(5s, () => read_all(tab, "#placed .name") == ["cy", "di"])
    expect read_all(tab, "#waiting .name") == ["bo"]
  })
}

test "a roster lasts after its class starts, when nobody is waiting any more" {
  play(() => {
    (yoga, spin, _) = three_classes()
    _ = (asker("ann", [spin]), asker("bo", [spin, yoga]), asker("cy", [yoga]))
    wait(33h)
    roster = signed_in("admin").send(Server.rosters.of_class(yoga.id))
    expect roster.has_started and roster.waiting.is_empty()
    expect roster.placed.map(it => "{it.name} {it.awaited.size}") == ["bo 0"]
  })
}

test "a member can't see the roster, even of their own class" {
  play(() => {
    (yoga, _, _) = three_classes()
    expect asker("ann", [yoga]).send(Server.rosters.of_class(yoga.id)) fails e
      and e.kind is :forbidden
  })
}
