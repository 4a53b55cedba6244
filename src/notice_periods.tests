// Requests that are too late for a class. Yoga starts on Tuesday at 18:00.
import calls { Seen }
import server/scenarios { kill, start }
import ./class { Details }
import ./helpers/accounts { joined, signed_in }
import ./helpers/asking { ask, asker, cancel, seen_by, standings, status_with_hours }
import ./helpers/casts { ann_bo_and_di }
import ./helpers/clocks { on_tuesday, set_clock }
import ./helpers/inbox { told }
import ./helpers/publishing { details_of, published, three_classes }
import ./main { play }
import ./requests
import ./timetable

with scenarios

test "from 2 hours before a class, a place in it passes over a request that needs 2 hours" {
  play(() => {
    (yoga, spin, _) = three_classes()
    ((ann, bo, di), cy) = (ann_bo_and_di(yoga, spin), asker("cy", [yoga]))
    on_tuesday("15:59")
    expect standings(bo) == ["Yoga 1/2", "Spin held"]

    on_tuesday("16:00")
    expect standings(bo) == ["Yoga too late", "Spin held"] and standings(cy) == ["Yoga 1/1"]
    expect cy.send(Server.timetable.upcoming())[0].waiting == 1
    expect ask(bo, [yoga]) fails e and e.message == "Yoga is already in one of your requests."

    cancel(ann)
    expect standings(cy) == ["Yoga held"] and standings(di) == ["Spin 1/1"]
    expect standings(bo) == ["Yoga too late", "Spin held"] and told(bo).is_empty()
  })
}

test "a request that's too late for one class waits for another, and can leave the first's list" {
  play(() => {
    (yoga, spin, _) = three_classes()
    (_, cy, bo) = (asker("ann", [yoga]), asker("cy", [spin]), asker("bo", [yoga, spin], hours: 12))
    on_tuesday("06:00")
    expect standings(bo) == ["Yoga too late", "Spin 1/1"]
    cancel(cy)
    expect standings(bo) == ["Yoga too late", "Spin held"]
    bo.send(Server.requests.drop_choice(seen_by(bo), yoga.id))
    expect standings(bo) == ["Spin held"]
  })
}

test "a new request gets its best choice that has room, and may then be too late for the rest" {
  play(() => {
    (yoga, spin, barre) = three_classes()
    ann = asker("ann", [barre])
    on_tuesday("17:59")
    bo = asker("bo", [barre, yoga, spin], hours: 24)
    expect standings(bo) == ["Barre too late", "Yoga held", "Spin not needed"]
    cy = asker("cy", [barre])
    cancel(ann)
    expect standings(cy) == ["Barre held"] and standings(bo)[1] == "Yoga held"
  })
}

test "a notice period goes by elapsed time, even when the clocks change" {
  play(() => {
    // New York's clocks go forward that morning, so the class is at 14:00 UTC.
    sunday = details_of("Yoga", day: "2027-03-14", at: "10:00")
    set_clock("2027-03-13T13:59:00Z")
    yoga = published(signed_in("admin"), Details { ..sunday, zone: "America/New_York" })
    (_, bo) = (asker("ann", [yoga]), asker("bo", [yoga], hours: 24))
    expect standings(bo) == ["Yoga 1/1"]
    set_clock("2027-03-13T14:00:00Z")
    expect standings(bo) == ["Yoga too late"]
  })
}

test "a request that was made without a notice period is moved until its class starts" {
  play(() => {
    (yoga, spin, _) = three_classes()
    (ann, bo) = (asker("ann", [yoga]), joined("bo"))
    _ = bo.send(Server.requests.make(Seen.of([yoga, spin])))
    kill()
    start([])
    expect bo.send(Server.requests.mine()).open[0].notice_hours == 0
    on_tuesday("17:59")
    cancel(ann)
    expect standings(bo) == ["Yoga held", "Spin not needed"]
  })
}

test "a request with any other notice period is refused" {
  play(() => {
    ((yoga, _, _), bo) = (three_classes(), joined("bo"))
    asking = Server.requests.make(Seen.of([yoga]), 12)
    for hours in ["3", "-2", "48", "2.5", "null"] {
      expect status_with_hours(bo, asking, hours) == 400
    }

    expect standings(bo).is_empty() and status_with_hours(bo, asking, "24") == 200
    expect bo.send(Server.requests.mine()).open[0].notice_hours == 24
  })
}
