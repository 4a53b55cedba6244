// Requests that were too late for a class, and come back in time.
import server/scenarios
import ./helpers/accounts { signed_in }
import ./helpers/asking { asker, cancel, pick_notice_period, seen_by, standings, status_with_hours }
import ./helpers/casts { ann_bo_and_di, bo_stuck_in_yoga }
import ./helpers/class_edits { change }
import ./helpers/clocks { on_tuesday }
import ./helpers/publishing { three_classes }
import ./main { play }
import ./requests

with scenarios

test "only its member changes a request's notice period, and it keeps its turn" {
  play(() => {
    (yoga, spin, _) = three_classes()
    ((ann, bo, di), cy) = (ann_bo_and_di(yoga, spin), asker("cy", [yoga]))
    on_tuesday("17:00")
    id = copy seen_by(bo).value.request_id
    expect status_with_hours(bo, Server.requests.set_notice(id, 12), "3") == 400
    for other in [ann, signed_in("admin")] {
      expect other.send(Server.requests.set_notice(id, 0)) fails e and e.kind is :not_found
    }

    expect bo.send(Server.requests.mine()).open[0].notice_hours == 2
    pick_notice_period(bo, 0)
    expect standings(bo) == ["Yoga 1/2", "Spin held"]
    cancel(ann)
    expect standings(bo) == ["Yoga held", "Spin not needed"]
    expect standings(di) == ["Spin held"] and standings(cy) == ["Yoga 1/1"]

    on_tuesday("18:00")
    expect bo.send(Server.requests.set_notice(id, 2)) fails e and e.message.contains("too late")
  })
}

test "a shorter notice period gets an open place at once, but not one that was given out" {
  play(() => {
    (yoga, spin, _) = three_classes()
    (ann, bo, di) = ann_bo_and_di(yoga, spin)
    on_tuesday("15:00")
    pick_notice_period(bo, 12)
    cancel(ann)
    ed = asker("ed", [yoga])
    pick_notice_period(bo, 2)
    expect standings(bo) == ["Yoga 1/1", "Spin held"] and standings(ed) == ["Yoga held"]

    pick_notice_period(bo, 24)
    cancel(ed)
    pick_notice_period(bo, 12)
    expect standings(bo) == ["Yoga offered", "Spin held"]
    pick_notice_period(bo, 2)
    expect standings(bo) == ["Yoga held", "Spin not needed"] and standings(di) == ["Spin held"]
  })
}

test "moving a class later lets those in it move up" {
  play(() => {
    ((yoga, _, barre), admin) = (three_classes(), signed_in("admin"))
    (bo, di) = bo_stuck_in_yoga(yoga, barre)
    change(admin, yoga, it => { it.time = it.time.plus(1h) })
    expect standings(bo)[1] == "Yoga held"
    change(admin, yoga, it => { it.time = it.time.plus(1h) })
    expect standings(bo) == ["Barre held", "Yoga not needed"] and standings(di) == ["Yoga held"]
  })
}

test "moving a class later gives its open place to the earliest request that's back in time" {
  play(() => {
    ((yoga, _, _), admin) = (three_classes(), signed_in("admin"))
    (ann, bo) = (asker("ann", [yoga]), asker("bo", [yoga], hours: 12))
    (cy, di) = (asker("cy", [yoga], hours: 2), asker("di", [yoga], hours: 2))
    on_tuesday("17:00")
    cancel(ann)
    change(admin, yoga, it => { it.time = it.time.plus(2h) })
    expect [bo, cy, di].flat_map(standings) == ["Yoga too late", "Yoga held", "Yoga 1/1"]
  })
}

test "giving up a place that's about to start gets a better one that's open" {
  play(() => {
    (yoga, _, barre) = three_classes()
    (bo, di) = bo_stuck_in_yoga(yoga, barre)
    bo.send(Server.requests.drop_choice(seen_by(bo), yoga.id))
    expect standings(bo) == ["Barre held"] and standings(di) == ["Yoga held"]
  })
}
