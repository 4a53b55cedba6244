import tasks
import server/scenarios { anonymous, kill, move_clock, start, wait }
import ./helpers/accounts { invited, joined, signed_in }
import ./helpers/asking { ask, asker, book_weeks, cancel, described, seen_by, standings, too_many }
import ./helpers/casts { chain_of_four }
import ./helpers/publishing { details_of, published, three_classes }
import ./main { play }
import ./people
import ./rosters

with scenarios

test "a request gets its best choice that has room, and waits for those above it" {
  play(() => {
    (yoga, spin, barre) = three_classes()
    ann = asker("ann", [yoga, spin])
    bo = asker("bo", [yoga, spin, barre])
    cy = asker("cy", [spin, yoga])
    expect standings(ann) == ["Yoga held", "Spin not needed"]
    expect standings(bo) == ["Yoga 1/2", "Spin held", "Barre not needed"]
    expect standings(cy) == ["Spin 1/1", "Yoga 2/2"]
  })
}

test "a request ranks one, two or three different classes" {
  play(() => {
    ((yoga, spin, barre), ann) = (three_classes(), joined("ann"))
    boxing = published(signed_in("admin"), details_of("Boxing"))
    expect ask(ann, []) fails e and e.message == "Choose one, two or three classes."
    expect ask(ann, [yoga, spin, barre, boxing]) fails e
      and e.message == "Choose one, two or three classes."
    expect ask(ann, [yoga, spin, yoga]) fails e and e.message == "You've chosen Yoga twice."
    expect ask(ann, [spin, Label { ..yoga, id: "made-up" }]) fails e
      and e.message == "That class is no longer on the timetable."
    expect ask(anonymous(), [yoga]) fails e and e.kind is :signed_out
    expect standings(ann).is_empty()
  })
}

test "a member can't ask again for a class that they hold or are waiting for" {
  play(() => {
    (yoga, spin, barre) = three_classes()
    asker("ann", [yoga])
    bo = asker("bo", [yoga, spin, barre])
    expect ask(bo, [yoga]) fails e and e.message == "Yoga is already in one of your requests."
    expect ask(bo, [barre, spin]) fails e
      and e.message == "Spin is already in one of your requests."
    expect ask(bo, [barre]).place == barre
  })
}

test "a request is over once its class starts, and its member can ask again for the others" {
  play(() => {
    (yoga, spin, _) = three_classes()
    asker("ann", [spin])
    (bo, cy) = (asker("bo", [spin, yoga]), asker("cy", [yoga, spin]))
    wait(33h)
    expect standings(bo).is_empty()
      and bo.send(Server.requests.mine()).past[0].holding.place == yoga
    expect standings(cy) == ["Yoga missed", "Spin 1/1"]
    expect ask(joined("di"), [yoga]) fails e and e.message == "Yoga has already started."

    ask(bo, [spin])
    expect standings(bo) == ["Spin 2/2"]
  })
}

test "asking again for a class that was missed doesn't rewrite the past request" {
  play(() => {
    admin = signed_in("admin")
    pilates = published(admin, details_of("Pilates", day: "2027-03-05"))
    barre = published(admin, details_of("Barre", day: "2027-03-01"))
    (_, di) = (asker("ann", [pilates]), asker("di", [pilates, barre]))
    wait(9h)
    ask(di, [pilates])
    expect admin.send(Server.rosters.of_class(barre.id)).placed.map(it => it.rank) == [2]
    expect described(di.send(Server.requests.mine()).past) == ["Pilates missed", "Barre held"]
    expect standings(di) == ["Pilates 1/1"]

    move_clock(-10m)
    expect admin.send(Server.rosters.of_class(pilates.id)).waiting.map(it => copy it.name) == ["di"]
    expect standings(di) == ["Pilates missed", "Barre held", "Pilates 1/1"]
  })
}

test "asking again doesn't give a member two turns, even if the clock is then set back" {
  play(() => {
    (yoga, _, _) = three_classes()
    boxing = published(signed_in("admin"), details_of("Boxing", places: 2, day: "2027-03-05"))
    (ann, cy, bo) = (asker("ann", [boxing]), asker("cy", [boxing]), asker("bo", [boxing, yoga]))
    wait(33h)
    ask(bo, [boxing])
    move_clock(-10m)
    expect standings(bo) == ["Boxing missed", "Yoga held", "Boxing 1/1"]

    // With two turns, Bo would be given both places, and so Cy's cancellation would be refused.
    cancel(ann)
    cancel(cy)
    expect standings(bo) == ["Boxing missed", "Yoga held", "Boxing held"]
  })
}

test "a request that the clock opens again never gets back a turn that has lapsed" {
  play(() => {
    (yoga, spin, barre) = three_classes()
    (ann, _, bo) = (asker("ann", [spin]), asker("cy", [barre]), asker("bo", [spin, barre, yoga]))
    wait(33h)
    bo.send(Server.requests.withdraw(Seen.of(ask(bo, [spin]))))
    move_clock(-10m)
    cancel(ann)
    expect standings(bo) == ["Spin missed", "Barre 1/1", "Yoga held"]

    bo.send(Server.requests.drop_choice(seen_by(bo), barre.id))
    expect standings(bo) == ["Spin missed", "Yoga held"]
    bo.send(Server.requests.drop_choice(seen_by(bo), yoga.id))
    expect bo.send(Server.requests.mine()) == OwnRequests { open: [], past: [] }
  })
}

test "if the clock is set back, a newcomer doesn't get a place that was left open meanwhile" {
  play(() => {
    (yoga, spin, _) = three_classes()
    (ann, bo) = (asker("ann", [spin]), asker("bo", [spin, yoga]))
    wait(33h)
    cancel(ann)
    move_clock(-10m)
    expect standings(asker("cy", [spin])) == ["Spin 1/1"]
    expect standings(bo) == ["Spin held", "Yoga not needed"]
  })
}

test "only the ten latest past requests are listed" {
  play(() => {
    (admin, ann) = (signed_in("admin"), joined("ann"))
    for hour in 10..=21 {
      ask(ann, [published(admin, details_of("{hour}", at: "{hour}:00"))])
    }

    wait(36h)
    titles = ann.send(Server.requests.mine()).past.map(it => copy it.choices[0].label.title)
    expect titles.join(" ") == "21 20 19 18 17 16 15 14 13 12"
  })
}

test "five people race for two places, and the other three each get a turn of their own" {
  play(() => {
    simulate(only: [], () => {
      yoga = published(signed_in("admin"), details_of("Yoga", places: 2))
      members = ["ann", "bo", "cy", "di", "ed"].map(joined)
      _ = tasks.map_index(members.size, i => ask(members[i], [yoga]))
      expect members.flat_map(standings).sorted()
        == ["Yoga 1/3", "Yoga 2/3", "Yoga 3/3", "Yoga held", "Yoga held"]
    })
  })
}

test "a request is made once and keeps its turn, even if the server is killed" {
  play(() => {
    (yoga, _, _) = three_classes()
    asker("ann", [yoga])
    bo = joined("bo")
    same_call = bo.with_header("idempotency-key", "first-request")
    ask(same_call, [yoga])
    kill()
    start([])
    cy = asker("cy", [yoga])
    ask(same_call, [yoga])
    expect standings(bo) == ["Yoga 1/2"] and standings(cy) == ["Yoga 2/2"]
  })
}

// ## The limit on open requests

test "with 20 requests open, not even staff can ask until one is withdrawn or over" {
  play(() => {
    ((yoga, spin, barre), admin) = (three_classes(), signed_in("admin"))
    for label in [yoga, spin, barre] { ask(admin, [label]) }
    (ed, _) = invited("ed", each(:member, :staff))
    book_weeks(ed, 19)
    waiting = ask(ed, [yoga, spin, barre])

    (pilates, step) =
      (published(admin, details_of("Pilates")), published(admin, details_of("Step")))
    expect ask(ed, [pilates]) fails e and e.message == too_many
    expect admin.send(Server.rosters.of_class(pilates.id)).placed.is_empty()
    expect ed.send(Server.requests.mine()).open.size == 20

    ed.send(Server.requests.withdraw(Seen.of(waiting)))
    expect ask(ed, [pilates]).place == pilates
    expect ask(ed, [step]) fails e and e.message == too_many
    wait(3h)
    expect ask(ed, [step]).place == step
  })
}

test "of three requests that race to be a member's twentieth, just one is accepted" {
  set_time_limit(2m)
  play(() => {
    ((yoga, spin, barre), ed) = (three_classes(), joined("ed"))
    book_weeks(ed, 19)
    asking = [yoga, spin, barre].map(label => Server.requests.make(Seen.of([label])))
    replies = simulate(only: [], () => tasks.map_index(3, i => ed.post_call(asking[i])))
    expect replies.count(reply => reply.contains(too_many)) == 2
    expect standings(ed).size == 20
  })
}

// ## Giving things up

test "one cancellation moves a whole chain, even if the server crashes or its disk fails" {
  set_time_limit(5m)
  play(() => {
    (yoga, spin, barre) = three_classes()
    (ann, bo, cy, di) = chain_of_four(yoga, spin, barre)
    same_call = ann.with_header("idempotency-key", "cancellation")
    withdrawing = Server.requests.withdraw(seen_by(ann))
    _ = simulate(() => same_call.post_call(withdrawing))
    same_call.send(withdrawing)

    expect standings(ann).is_empty()
    expect standings(bo) == ["Yoga held", "Spin not needed"]
    expect standings(cy) == ["Spin held", "Barre not needed"]
    expect standings(di) == ["Yoga 1/1", "Barre held"]
  })
}

test "a place goes to the earliest request, even if a later one ranks it higher" {
  play(() => {
    (yoga, spin, _) = three_classes()
    (ann, _) = (asker("ann", [yoga]), asker("bo", [spin]))
    (cy, di) = (asker("cy", [spin, yoga]), asker("di", [yoga]))
    cancel(ann)
    expect standings(cy) == ["Spin 1/1", "Yoga held"] and standings(di) == ["Yoga 1/1"]
  })
}

test "a newcomer can't grab a place at the moment that it's given up" {
  play(() => {
    simulate(only: [], () => {
      (yoga, _, _) = three_classes()
      (ann, bo, cy) = (asker("ann", [yoga]), asker("bo", [yoga]), joined("cy"))
      withdrawing = Server.requests.withdraw(seen_by(ann))
      _ = tasks.map_index(2, i => if i == 0 { ann.send(withdrawing) } else { _ = ask(cy, [yoga]) })
      expect standings(bo) == ["Yoga held"] and standings(cy) == ["Yoga 1/1"]
    })
  })
}

test "leaving one list, or giving up the place, keeps the other turns" {
  play(() => {
    (yoga, spin, barre) = three_classes()
    _ = (asker("ann", [yoga]), asker("bo", [spin]))
    (cy, di) = (asker("cy", [yoga, spin, barre]), asker("di", [yoga, spin, barre]))

    cy.send(Server.requests.drop_choice(seen_by(cy), yoga.id))
    expect standings(cy) == ["Spin 1/2", "Barre held"]
    expect cy.send(Server.requests.drop_choice(seen_by(cy), yoga.id)) fails e
      and e.message == "That class is no longer part of this request."

    cy.send(Server.requests.drop_choice(seen_by(cy), barre.id))
    expect standings(cy) == ["Spin 1/2"]
    expect standings(di) == ["Yoga 1/1", "Spin 2/2", "Barre held"]

    cy.send(Server.requests.drop_choice(seen_by(cy), spin.id))
    expect cy.send(Server.requests.mine()) == OwnRequests { open: [], past: [] }
  })
}

test "leaving one list keeps the other choices in the member's order" {
  play(() => {
    (yoga, spin, barre) = three_classes()
    _ = (asker("ann", [yoga]), asker("bo", [spin]), asker("cy", [barre]))
    di = asker("di", [barre, spin, yoga])
    di.send(Server.requests.drop_choice(seen_by(di), spin.id))
    expect standings(di) == ["Barre 1/1", "Yoga 1/1"]
  })
}

test "a screen that's out of date can't give up a place that it doesn't show" {
  play(() => {
    (yoga, spin, barre) = three_classes()
    (ann, bo, _, _) = chain_of_four(yoga, spin, barre)
    in_spin = seen_by(bo)
    cancel(ann)
    giving_up =
      each(Server.requests.withdraw(in_spin), Server.requests.drop_choice(in_spin, yoga.id))
    expect bo.send(giving_up) fails e and e.message.contains("Your place has just changed")
    expect standings(bo) == ["Yoga held", "Spin not needed"]
  })
}

test "neither another member nor the staff can withdraw or change a request" {
  play(() => {
    (yoga, _, _) = three_classes()
    ann = asker("ann", [yoga])
    anns = seen_by(ann)
    giving_up = each(Server.requests.withdraw(anns), Server.requests.drop_choice(anns, yoga.id))
    for other in [joined("bo"), signed_in("admin")] {
      expect other.send(giving_up) fails e and e.kind is :not_found
    }

    expect standings(ann) == ["Yoga held"]
  })
}

test "a place can't be given up once its class has started" {
  play(() => {
    (yoga, _, _) = three_classes()
    ann = asker("ann", [yoga])
    anns = seen_by(ann)
    wait(33h)
    giving_up = each(Server.requests.withdraw(anns), Server.requests.drop_choice(anns, yoga.id))
    expect ann.send(giving_up) fails e and e.message.contains("too late")
  })
}

test "disabling a member doesn't cost them their turn" {
  play(() => {
    ((yoga, _, _), admin, (bo, bo_id)) = (three_classes(), signed_in("admin"), invited("bo"))
    ann = asker("ann", [yoga])
    ask(bo, [yoga])
    admin.send(Server.people.set_disabled(bo_id, true))
    cancel(ann)
    admin.send(Server.people.set_disabled(bo_id, false))
    expect standings(signed_in("bo")) == ["Yoga held"]
  })
}
