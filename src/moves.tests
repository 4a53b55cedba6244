import test_tabs
import server/scenarios { TestClient }
import ./class { Details }
import ./helpers/accounts { disable, enable, signed_in }
import ./helpers/asking { ask, asker, cancel, pick_notice_period, seen_by, standings, take_late }
import ./helpers/casts { bo_stuck_in_yoga, chain_of_four }
import ./helpers/class_edits { change }
import ./helpers/clocks { on_tuesday }
import ./helpers/pages { read_all }
import ./helpers/publishing { published, three_classes, with_kim }
import ./main { play }
import ./requests

test "only staff see each chain, in order, with what set it off" with scenarios, test_tabs {
  play(() => {
    ((yoga, spin, barre), admin) = (three_classes(), signed_in("admin"))
    (ann, bo, _, _) = chain_of_four(yoga, spin, barre)
    cancel(ann)
    change(admin, yoga, it => { it.places = 2 })
    cancel(bo)  // Nobody is waiting by now, so this isn't logged.

    tab = admin.open_tab("/moves")
    expect read_all(tab, ".chain h2") == ["Admin made more room", "ann gave up a place"]
    expect read_all(tab, ".chain .badge") == ["1 person moved up", "3 people moved up"]
    expect read_all(tab, ".chain strong") == ["di", "ann", "bo", "cy", "di"]
    expect read_all(tab, "strong + .stop > span") == ["Barre", "Yoga", "Spin", "Barre", "Waiting"]
    expect read_all(tab, ".arrow + .stop > span") == ["Yoga", "Gave it up", "Yoga", "Spin", "Barre"]
    expect bo.send(Server.moves.latest()) fails e and e.kind is :forbidden
  })
}

type WayOut = take_place | shorten_notice | give_up | move_later

test "the log says what got a request out of a class that was about to start"
    with scenarios, test_tabs {
  play(() => {
    ((yoga, _, barre), admin) = (three_classes(), signed_in("admin"))
    (bo, _) = bo_stuck_in_yoga(yoga, barre)
    (way_out, heading) = each(
      (WayOut.take_place, "bo took a late place"),
      (WayOut.shorten_notice, "bo shortened their notice period"),
      (WayOut.give_up, "bo gave up a place"),
      (WayOut.move_later, "Admin moved Yoga later"),
    )
    match way_out {
      :take_place => take_late(bo, barre)
      :shorten_notice => pick_notice_period(bo, 0)
      :give_up => bo.send(Server.requests.drop_choice(seen_by(bo), yoga.id))
      :move_later => change(admin, yoga, it => { it.time = it.time.plus(2h) })
    }

    tab = admin.open_tab("/moves")
    expect read_all(tab, ".chain h2") == [heading]
    expect read_all(tab, ".chain strong") == ["bo", "di"]
    expect read_all(tab, ".arrow + .stop > span") == ["Barre", "Yoga"]
  })
}

test "a chain begins with whoever took a late place, even if an earlier request follows"
    with scenarios {
  play(() => {
    ((yoga, spin, _), admin) = (three_classes(), signed_in("admin"))
    (ann, cy, _) = (asker("ann", [yoga]), asker("cy", [spin]), asker("di", [spin]))
    disable(admin, "di")
    cancel(cy)
    bo = asker("bo", [yoga, spin], hours: 2)
    enable(admin, "di")
    on_tuesday("17:00")
    cancel(ann)
    take_late(bo, yoga)
    [chain] = admin.send(Server.moves.latest()) else never
    expect chain.cause == :took_late_place and chain.steps.map(it => copy it.name) == ["bo", "di"]
  })
}

test "a chain begins with the member who was enabled, or names them if only someone else moved"
    with scenarios {
  play(() => {
    ((yoga, spin, barre), admin) = (three_classes(), signed_in("admin"))
    (ann, cy, _) = (asker("ann", [barre]), asker("cy", [spin]), asker("di", [spin]))
    disable(admin, "di")
    cancel(cy)
    asker("bo", [barre, spin])
    enable(admin, "di")
    disable(admin, "bo")
    cancel(ann)
    enable(admin, "bo")
    expect enabled_and_moved(admin) == "bo: bo di"

    // With the clock set back, Flo is waiting for a class that has room, ahead of Gus.
    (ed, _, _) = (asker("ed", [yoga]), asker("flo", [yoga], hours: 2), asker("gus", [yoga]))
    disable(admin, "gus")
    on_tuesday("16:05")
    cancel(ed)
    on_tuesday("15:55")
    enable(admin, "gus")
    expect enabled_and_moved(admin) == "gus: flo"
  })
}

fn enabled_and_moved(staff: TestClient) -> Text {
  chain = staff.send(Server.moves.latest())[0]
  "{chain.enabled else "nobody"}: {chain.steps.map(it => copy it.name).join(" ")}"
}

test "an edit that adds a place and lets someone back in time is logged as moving the class later"
    with scenarios, test_tabs {
  play(() => {
    admin = signed_in("admin")
    yoga = published(admin, with_kim("Yoga", "2027-03-02", places: 1))
    (_, bo, cy) = (asker("ann", [yoga]), asker("bo", [yoga], hours: 2), asker("cy", [yoga]))
    on_tuesday("17:00")
    change(admin, yoga, it => { it = Details { ..it, places: 2, time: it.time.plus(2h) } })
    expect standings(bo) == ["Yoga held"] and standings(cy) == ["Yoga 1/1"]
    expect read_all(admin.open_tab("/moves"), ".chain h2") == ["Admin moved Yoga later"]
  })
}

test "a move past a class that it's too late for isn't logged as taking a late place"
    with scenarios {
  play(() => {
    ((yoga, spin, _), admin) = (three_classes(), signed_in("admin"))
    _ = (asker("ann", [yoga]), asker("cy", [spin]), asker("bo", [spin, yoga], hours: 2))
    on_tuesday("17:00")
    change(admin, spin, it => { it.places = 2 })
    expect admin.send(Server.moves.latest()).map(it => copy it.cause) == [none]
  })
}

test "only the 50 latest chains are listed" with scenarios {
  play(() => {
    (yoga, _, _) = three_classes()
    members = ["ann", "bo", "cy"].map(name => asker(name, [yoga]))
    for turn in 0..51 {
      cancel(members[turn % 3])
      ask(members[turn % 3], [yoga])
    }

    starters = signed_in("admin").send(Server.moves.latest()).map(it => copy it.started_by)
    expect starters.size == 50 and starters.first() == "cy" and starters.last() == "bo"
  })
}
