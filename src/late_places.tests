// Places that are open when it's too late to move anyone into them.
import calls { Seen }
import tasks
import test_tabs
import server/scenarios { TestClient, checkpoint, kill, move_clock, start, stored_rows, wait }
import ../share/label { Label }
import ./classes
import ./helpers/accounts { disable, enable, joined, signed_in }
import ./helpers/asking { ask, asker, cancel, just_taken, seen_by, standings, take_late, taking }
import ./helpers/casts { ann_bo_and_di }
import ./helpers/class_edits { change }
import ./helpers/clocks { on_tuesday }
import ./helpers/inbox { headlines, mails_to, stored_updates, subjects_to, told }
import ./helpers/pages { read_all }
import ./helpers/publishing { published, three_classes, with_kim }
import ./main { play }
import ./moves
import ./timetable

with scenarios

test "a late place stays open until its member takes it, and then the chain runs on" {
  play(() => {
    (yoga, spin, _) = three_classes()
    (ann, bo, di) = ann_bo_and_di(yoga, spin)
    on_tuesday("17:00")
    since = checkpoint()
    cancel(ann)
    wait(1m)
    expect standings(bo) == ["Yoga offered", "Spin held"]
    expect headlines(bo) == ["A place is open in Yoga"] and told(di).is_empty()
    expect told(bo) == [
      "Yoga on Tue, Mar 2 at 6:00 PM has an open place. It's too late to move you, so you must take it yourself. It isn't reserved for you.",
    ]
    [mail] = mails_to("bo", since) else never
    expect mail.text.contains("A place is open in Yoga") and mail.body.starts_with(told(bo)[0])

    for other in [signed_in("admin"), di] {
      expect other.send(taking(bo, yoga)) fails e and e.kind is :not_found
    }

    expect take_late(di, yoga) fails e
      and e.message == "That class is no longer part of this request."
    take_late(bo, yoga)
    expect standings(bo) == ["Yoga held", "Spin not needed"] and standings(di) == ["Spin held"]
    expect told(bo)[0]
      == "You took a place in Yoga on Tue, Mar 2 at 6:00 PM. It replaces your place in Spin on Wed, Mar 3 at 6:00 PM."
    expect told(di) == ["Your turn came for Spin on Wed, Mar 3 at 6:00 PM."]
    [chain] = signed_in("admin").send(Server.moves.latest()) else never
    expect chain.started_by == "bo" and chain.cause == :took_late_place
    expect chain.steps.map(it => (copy it.name, copy it.to)) == [("bo", yoga), ("di", spin)]
  })
}

test "a late place isn't reserved, and whoever is too slow keeps what they had" {
  play(() => {
    (yoga, spin, _) = three_classes()
    (ann, bo, _) = ann_bo_and_di(yoga, spin)
    on_tuesday("17:00")
    cancel(ann)
    ed = asker("ed", [yoga], hours: 24)
    expect standings(ed) == ["Yoga held"]
    expect take_late(bo, yoga) fails e and e.message == just_taken
    expect standings(bo) == ["Yoga too late", "Spin held"]

    kill()
    start([])
    cancel(ed)
    expect standings(bo) == ["Yoga offered", "Spin held"]
    expect headlines(bo) == ["A place is open in Yoga"]

    // A new request is told afresh, and nothing is kept of the old one.
    ask(ann, [yoga])
    cancel(bo)
    expect stored_rows("offered").is_empty()
    ask(bo, [yoga], hours: 2)
    cancel(ann)
    expect headlines(bo) == ["A place is open in Yoga", "A place is open in Yoga"]
  })
}

test "a disabled member is offered a place once they're enabled, and until the class starts" {
  play(() => {
    ((yoga, spin, _), admin) = (three_classes(), signed_in("admin"))
    (ann, _, _) = ann_bo_and_di(yoga, spin)
    disable(admin, "bo")
    on_tuesday("17:00")
    cancel(ann)
    expect stored_updates().is_empty()
    bo = enable(admin, "bo")
    expect standings(bo) == ["Yoga offered", "Spin held"]
    expect headlines(bo) == ["A place is open in Yoga"]

    on_tuesday("18:00")
    expect take_late(bo, yoga) fails e and e.message == "Yoga has already started."
    expect standings(bo) == ["Yoga missed", "Spin held"]
  })
}

// Bo ranks Barre, Spin and Yoga. He's in Yoga, and the other two are empty.
fn bo_with_two_offers(yoga: Label, spin: Label, barre: Label) -> TestClient {
  (ann, cy) = (asker("ann", [barre]), asker("cy", [spin]))
  bo = asker("bo", [barre, spin, yoga], hours: 2)
  on_tuesday("17:00")
  cancel(ann)
  cancel(cy)
  bo
}

test "taking one place can put a request back in time for a better one" {
  play(() => {
    (yoga, spin, barre) = three_classes()
    bo = bo_with_two_offers(yoga, spin, barre)
    expect standings(bo) == ["Barre offered", "Spin offered", "Yoga held"]
    expect headlines(bo) == ["A place is open in Spin", "A place is open in Barre"]
    take_late(bo, spin)
    expect standings(bo) == ["Barre held", "Spin not needed", "Yoga not needed"]
    expect bo.send(Server.timetable.upcoming()).map(it => it.taken) == [0, 0, 1]
  })
}

test "a member is only told that they took a place if they end up in the class that they took" {
  play(() => {
    (yoga, spin, barre) = three_classes()
    bo = bo_with_two_offers(yoga, spin, barre)
    (taken, opening) = each((barre, "You took a place in"), (spin, "Your turn came for"))
    take_late(bo, taken)
    expect told(bo)[0]
      == "{opening} Barre on Thu, Mar 4 at 6:00 PM. It replaces your place in Yoga on Tue, Mar 2 at 6:00 PM."
  })
}

test "someone who took a late place is told that their turn came when they're moved up later" {
  play(() => {
    (yoga, spin, barre) = three_classes()
    (ann, cy) = (asker("ann", [barre]), asker("cy", [spin]))
    bo = asker("bo", [barre, spin, yoga], hours: 2)
    on_tuesday("17:00")
    cancel(cy)
    take_late(bo, spin)
    expect told(bo)[0].starts_with("You took a place in Spin")
    cancel(ann)
    expect told(bo)[0].starts_with("Your turn came for Barre")
  })
}

test "a place can't be taken once the class that it would replace has started" {
  play(() => {
    (yoga, spin, barre) = three_classes()
    bo = bo_with_two_offers(yoga, spin, barre)
    call = taking(bo, spin)
    on_tuesday("18:00")
    expect bo.send(call) fails e and e.message.contains("That class has started")
  })
}

test "a place can't be taken from a screen that shows either class's old time" {
  play(() => {
    (yoga, spin, barre) = three_classes()
    bo = bo_with_two_offers(yoga, spin, barre)
    call = taking(bo, barre)
    change(signed_in("admin"), each(yoga, barre), it => { it.time = it.time.plus(30m) })
    expect bo.send(call) fails e and e.message.contains("has just changed")
    expect standings(bo)[2] == "Yoga held"
  })
}

test "a place that staff add is offered to everyone who is too late, once nobody is waiting" {
  play(() => {
    ((yoga, _, _), admin) = (three_classes(), signed_in("admin"))
    asker("ann", [yoga])
    members = [asker("bo", [yoga], hours: 2), asker("cy", [yoga], hours: 12), asker("di", [yoga])]
    on_tuesday("17:00")
    change(admin, yoga, it => { it.places = 2 })
    expect members.flat_map(headlines) == ["You have a place in Yoga"]
    change(admin, yoga, it => { it.places = 3 })
    expect members.flat_map(headlines)
      == ["A place is open in Yoga", "A place is open in Yoga", "You have a place in Yoga"]
  })
}

test "someone who is too late is told when the class changes or is removed, unless they're disabled" {
  play(() => {
    ((yoga, spin, _), admin) = (three_classes(), signed_in("admin"))
    ((ann, bo, di), _) = (ann_bo_and_di(yoga, spin), asker("cy", [yoga], hours: 2))
    disable(admin, "cy")
    on_tuesday("17:00")
    change(admin, yoga, it => { it.room = "Loft" })
    expect told(bo) == ["Its room is now Loft."]

    cancel(ann)
    admin.send(Server.classes.remove(Seen.of(yoga)))
    expect told(bo)[0] == "Yoga on Tue, Mar 2 at 6:00 PM has been taken off the timetable."
    expect standings(bo) == ["Spin held"]
    expect told(di).is_empty() and told(enable(admin, "cy")).is_empty()
  })
}

test "a class can be removed while its place is on offer, and no chain is logged" with test_tabs {
  play(() => {
    admin = signed_in("admin")
    yoga = published(admin, with_kim("Yoga", "2027-03-02", places: 1))
    (ann, bo) = (asker("ann", [yoga]), asker("bo", [yoga], hours: 2))
    on_tuesday("17:00")
    since = checkpoint()
    cancel(ann)
    admin.send(Server.classes.remove(Seen.of(yoga)))
    wait(1m)

    expect subjects_to("bo", since) == ["A place is open in Yoga", "Yoga has been removed"]
    expect read_all(bo.open_tab("/requests"), ".past li")
      == ["What you asked for was taken off the timetable."]
    expect admin.send(Server.moves.latest()).is_empty()
  })
}

test "if the clock is set back, a place that someone is then waiting for can't be taken" {
  play(() => {
    (yoga, _, _) = three_classes()
    ann = asker("ann", [yoga])
    (bo, cy) = (asker("bo", [yoga], hours: 12), asker("cy", [yoga], hours: 2))
    on_tuesday("16:05")
    cancel(ann)
    move_clock(-10m)
    expect standings(bo) == ["Yoga too late"] and standings(cy) == ["Yoga 1/1"]
    expect take_late(bo, yoga) fails e and e.message == just_taken
  })
}

test "of two who take a late place and one who asks for it, all at once, just one gets it" {
  set_time_limit(2m)
  play(() => {
    (yoga, spin, barre) = three_classes()
    (ann, ed) = (asker("ann", [yoga]), joined("ed"))
    members = [asker("bo", [yoga, spin], hours: 2), asker("cy", [yoga, barre], hours: 2), ed]
    on_tuesday("17:00")
    cancel(ann)
    takings = members[..2].map(member => taking(member, yoga))
    were_told = simulate(only: [], () => tasks.map_index(3, i => if i < 2 {
      members[i].post_call(takings[i]).contains(just_taken)
    } else {
      ask(ed, [yoga]).place is none
    }))

    expect were_told.count(it => it) == 2
    places = members.map(member => copy seen_by(member).value.place)
    had: [Label?] = [spin, barre, none]
    expect places
      == List.filled_by(3, i => if were_told[i] { copy had[i] } else { some(copy yoga) })
  })
}
