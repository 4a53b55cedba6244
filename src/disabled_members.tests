import calls { Seen }
import tasks
import test_tabs
import server/scenarios { checkpoint, kill, start, stored_rows, wait }
import ./classes
import ./helpers/accounts { disable, enable, signed_in }
import ./helpers/asking { asker, cancel, standings }
import ./helpers/casts { ann_bo_and_cy }
import ./helpers/class_edits { change }
import ./helpers/inbox { mails_to, told }
import ./helpers/pages { read_all }
import ./helpers/publishing { three_classes }
import ./main { play }
import ./moves
import ./people
import ./rosters
import ./timetable

with scenarios

test "a place passes over a disabled member, who keeps their own, even after a restart" {
  play(() => {
    ((yoga, spin, _), admin) = (three_classes(), signed_in("admin"))
    (ann, _, cy) = ann_bo_and_cy(yoga, spin)
    disable(admin, "bo")
    kill()
    start([])
    cancel(ann)
    expect standings(cy) == ["Yoga held"]
    expect admin.send(Server.rosters.of_class(yoga.id)).waiting.is_empty()
    expect admin.send(Server.rosters.of_class(spin.id)).placed.map(it => "{it.name} {it.rank}")
      == ["bo 2"]
  })
}

test "a disabled member is on no list, and has their old turn once they're enabled" {
  play(() => {
    ((yoga, spin, _), admin) = (three_classes(), signed_in("admin"))
    (ann, _, cy) = ann_bo_and_cy(yoga, spin)
    disable(admin, "bo")
    expect standings(cy) == ["Yoga 1/1"] and cy.send(Server.timetable.upcoming())[0].waiting == 1

    bo = enable(admin, "bo")
    expect standings(bo) == ["Yoga 1/2", "Spin held"] and standings(cy) == ["Yoga 2/2"]
    expect [ann, bo, cy].flat_map(told).is_empty() and admin.send(Server.moves.latest()).is_empty()
  })
}

test "enabling a member moves them to a class that has room, and the chain runs on" with test_tabs {
  play(() => {
    ((yoga, spin, _), admin) = (three_classes(), signed_in("admin"))
    (ann, _, cy) = ann_bo_and_cy(yoga, spin)
    disable(admin, "bo")
    cancel(ann)
    di = asker("di", [spin])
    cancel(cy)
    expect admin.send(Server.rosters.of_class(yoga.id)).placed.is_empty()

    since = checkpoint()
    bo = enable(admin, "bo")
    wait(1m)
    expect standings(bo) == ["Yoga held", "Spin not needed"] and standings(di) == ["Spin held"]
    expect told(bo).size == 1 and told(di).size == 1
    for name in ["bo", "di"] { expect mails_to(name, since).size == 1 }

    tab = admin.open_tab("/moves")
    expect read_all(tab, ".chain h2") == ["Admin enabled bo", "ann gave up a place"]
    expect read_all(tab, ".chain strong") == ["bo", "di", "ann", "cy"]
    expect read_all(tab, ".arrow + .stop > span") == ["Yoga", "Spin", "Gave it up", "Yoga"]
  })
}

test "a place that was given out while a member was disabled stays given" {
  play(() => {
    ((yoga, spin, _), admin) = (three_classes(), signed_in("admin"))
    (ann, _, cy) = ann_bo_and_cy(yoga, spin)
    disable(admin, "bo")
    di = asker("di", [yoga])
    cancel(ann)
    expect standings(enable(admin, "bo")) == ["Yoga 1/2", "Spin held"]
    expect standings(cy) == ["Yoga held"] and standings(di) == ["Yoga 2/2"]

    // Bo's request is the earlier, but the chain begins with Cy.
    cancel(cy)
    chain = admin.send(Server.moves.latest())[0]
    expect chain.enabled is none and chain.steps.map(it => copy it.name) == ["cy", "bo"]
  })
}

test "a disabled member is only told of changes to a class that they're in" {
  play(() => {
    ((yoga, spin, _), admin) = (three_classes(), signed_in("admin"))
    _ = ann_bo_and_cy(yoga, spin)
    disable(admin, "bo")
    for label in [yoga, spin] {
      change(admin, label, it => { it.note = "{label.title}" })
    }

    expect told(enable(admin, "bo")) == ["Note: Spin"]
  })
}

test "if a member is enabled just as a place opens, it goes to one of the two who want it" {
  play(() => {
    ((yoga, spin, _), admin) = (three_classes(), signed_in("admin"))
    (ann, _, cy) = ann_bo_and_cy(yoga, spin)
    disable(admin, "bo")
    _ = simulate(only: [], () => tasks.map_index(2, i => if i == 0 {
      cancel(ann)
    } else {
      _ = enable(admin, "bo")
    }))

    outcome = (standings(signed_in("bo")) + standings(cy)).join(", ")
    expect outcome == "Yoga held, Spin not needed, Yoga 1/1"
      or outcome == "Yoga 1/1, Spin held, Yoga held"
  })
}

test "a class that only disabled members wanted can be removed, and they can then be enabled"
    with test_tabs {
  play(() => {
    ((yoga, spin, _), admin) = (three_classes(), signed_in("admin"))
    (ann, _, _) = ann_bo_and_cy(yoga, spin)
    for name in ["bo", "cy"] { disable(admin, name) }
    cancel(ann)
    admin.send(Server.classes.remove(Seen.of(yoga)))

    expect standings(enable(admin, "bo")) == ["Spin held"]
    tab = enable(admin, "cy").open_tab("/requests")
    expect read_all(tab, ".past li") == ["What you asked for was taken off the timetable."]
  })
}

test "withdrawing a disabled person's invitation leaves no row behind" {
  play(() => {
    admin = signed_in("admin")
    admin.send(Server.people.invite("bo", "bo@example.com", :member))
    disable(admin, "bo")
    admin.send(Server.people.withdraw(admin.send(Server.people.list())[1].id))
    expect stored_rows("disabled").is_empty()
  })
}
