import test_tabs
import server/scenarios
import ./account { signed_in }
import ./classes { change, three_classes }
import ./main { play }
import ./requests { ask, asker, cancel, chain_of_four }
import ./timetable { read_all }

test "only staff see each chain, in order, with what set it off" with scenarios, test_tabs {
  play(() => {
    ((yoga, spin, barre), admin) = (three_classes(), signed_in("admin"))
    (ann, bo, _, _) = chain_of_four(yoga, spin, barre)
    cancel(ann)
    change(admin, yoga, it => { it.places = 2 })
    cancel(bo)  // Nobody is waiting by now, so this isn't logged.

    tab = admin.open_tab("/moves")
    expect read_all(tab, ".story h2") == ["Admin made more room", "ann gave up a place"]
    expect read_all(tab, ".story .badge") == ["1 person moved up", "3 people moved up"]
    expect read_all(tab, ".story strong") == ["di", "ann", "bo", "cy", "di"]
    expect read_all(tab, "strong + .stop > span") == ["Barre", "Yoga", "Spin", "Barre", "Waiting"]
    expect read_all(tab, ".arrow + .stop > span") == ["Yoga", "Gave it up", "Yoga", "Spin", "Barre"]
    expect bo.send(Server.moves.latest()) fails e and e.kind is :forbidden
  })
}

test "only the 50 latest chains are listed" with scenarios {
  play(() => {
    (yoga, _, _) = three_classes()
    members = ["ann", "bo", "cy"].map(name => asker(name, [yoga]))
    for turn in 0..51 {
      cancel(members[turn % 3])
      ask(members[turn % 3], [yoga])
    }

    starters = signed_in("admin").send(Server.moves.latest()).map(it => copy it.started_by)
    expect starters.size == 50 and starters.first() == "cy" and starters.last() == "bo"
  })
}
