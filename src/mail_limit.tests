// A member is mailed at most 50 updates in a day.
import sim
import server/scenarios { anonymous, checkpoint, kill, move_clock, set_peer, start, wait }
import ./helpers/accounts { joined, mailed_code, signed_in }
import ./helpers/asking { ask, asker, cancel }
import ./helpers/casts { ann_bo_and_di }
import ./helpers/class_edits { change }
import ./helpers/clocks { on_tuesday }
import ./helpers/inbox { first_lines_to, headlines, mails_to, stored_updates, told }
import ./helpers/publishing { details_of, published, three_classes }
import ./main { play }
import ./moves
import ./reset
import ./updates

with scenarios

test "two members who pass a place 140 times are each mailed 50 updates that day" {
  play(() => {
    (_, _, barre) = three_classes()
    members = [asker("ann", [barre]), joined("cy")]
    first_day = checkpoint()
    for turn in 0..140 {
      ask(members[1 - turn % 2], [barre])
      cancel(members[turn % 2])
    }

    wait(5m)
    expect mails_to("ann", first_day).size == 50 and mails_to("cy", first_day).size == 50
    expect stored_updates().size == 140
    latest_moves = signed_in("admin").send(Server.moves.latest())
    for i, member in members {
      expect member.send(Server.updates.mine())[0].id > latest_moves[i].id
    }

    resetting = checkpoint()
    anonymous().send(Server.reset.send_link("ann@example.com"))
    anonymous().send(Server.reset.set_password(mailed_code("ann", resetting), "a-password"))

    next_day = checkpoint()
    move_clock(24h)
    ask(members[1], [barre])
    cancel(signed_in("ann"))
    wait(30m)
    expect mails_to("ann", next_day).size == 0 and mails_to("cy", next_day).size == 1
  })
}

type Outage = no_outage | brief | overnight

test "whatever the bursts, outages, restarts and dates, a day's mail stops at just 50" (_run: Int) {
  set_time_limit(5m)
  play(() => {
    admin = signed_in("admin")
    yoga = published(admin, details_of("Yoga", day: "2027-04-01"))
    asker("ann", [yoga])

    var today = 0, mailed_on = Map<Int, Int>()
    for burst in 0..5 {
      (count, outage, since) = (sim.one_of([1, 20, 30, 55]), sim.one_of(Outage.all), checkpoint())
      if outage is not :no_outage { set_peer("smtp", :down, optional: true) }
      for i in 0..count {
        change(admin, yoga, it => { it.note = "{burst}.{i}" })
      }

      wait(1m)
      if Sim.below(2) == 1 {
        kill()
        start([])
      }

      // What comes after a day's 50th isn't saved for the next day.
      due = if mailed_on.get(today) == 50 { 0 } else { count }
      if outage is :overnight {
        move_clock(24h)
        today += 1
      }

      set_peer("smtp", :ok)
      wait(15m)
      expected = min(due, 50 - mailed_on.get_or_insert(today, 0))
      expect mails_to("ann", since).size == expected
      mailed_on.get_or_insert(today, 0) += expected

      days = sim.one_of([0, 0, 1, -1])
      move_clock(24h * days)
      today += days
    }
  })
}

test "a slow relay is sent no more than 50, and the rest don't follow the next day" {
  play(() => {
    ((_, _, barre), admin) = (three_classes(), signed_in("admin"))
    asker("ann", [barre])
    since = checkpoint()
    set_peer("smtp", :slow(1s))
    for number in 1..=70 {
      change(admin, barre, it => { it.note = "{number}" })
    }

    wait(5m)
    kill()
    move_clock(24h)
    start([])
    wait(15m)
    expect mails_to("ann", since).size == 50
  })
}

test "no 51st update gets out if the server is killed again and again as it sends them" {
  play(() => {
    ((_, _, barre), admin) = (three_classes(), signed_in("admin"))
    asker("ann", [barre])
    since = checkpoint()
    set_peer("smtp", :slow(1s))
    for number in 1..=70 {
      change(admin, barre, it => { it.note = "{number}" })
    }

    for _ in 0..30 {
      wait(2500ms)
      kill()
      start([])
    }

    // A mail that the relay took just before a kill is sent again.
    wait(15m)
    expect Set.of(mails_to("ann", since).map(it => copy it.body)).size == 50
  })
}

test "the first 50 of a member's latest hundred updates are mailed after the relay has been down" {
  play(() => {
    ((yoga, _, _), admin) = (three_classes(), signed_in("admin"))
    ann = asker("ann", [yoga])
    set_peer("smtp", :down)
    for number in 1..=101 {
      change(admin, yoga, it => { it.note = "{number}" })
    }

    since = checkpoint()
    set_peer("smtp", :ok)
    wait(30m)
    mailed = first_lines_to("ann", since)
    expect mailed == List.filled_by(50, i => "Note: {i + 2}")
    expect told(ann)[0] == "Note: 101"
  })
}

test "an offer counts toward the day's 50 mails" {
  play(() => {
    ((yoga, spin, _), admin) = (three_classes(), signed_in("admin"))
    (ann, bo, _) = ann_bo_and_di(yoga, spin)
    on_tuesday("17:00")
    (since, earlier) = (checkpoint(), each(49, 50))
    for number in 0..earlier {
      change(admin, spin, it => { it.note = "{number}" })
    }

    wait(5m)
    cancel(ann)
    wait(5m)
    change(admin, spin, it => { it.note = "" })
    wait(5m)
    mails = mails_to("bo", since)
    expect mails.size == 50 and mails[49].contains("A place is open") == (earlier == 49)
    expect headlines(bo)[1] == "A place is open in Yoga"
  })
}

// ## The count, without a server

fn anns(number: Int) -> UpdateKey { UpdateKey { member_id: "ann", id: "{number}" } }

test "each member's allowance of 50 lasts until midnight UTC, and their days don't pile up" {
  var db = State {}
  for day in 0..10 {
    (first, last) = (today + 24h * day, today + 24h * (day + 1) - 1ms)
    for i in 0..50 {
      expect db.use_allowance(anns(100 * day + i), first, first) is :used(_)
    }

    expect db.use_allowance(anns(100 * day + 50), last, last) is :refused
    expect db.use_allowance(UpdateKey { member_id: "bo", id: "{day}" }, last, last) is :used(_)
  }

  expect db.mailed.size() == 2 * 7
}

test "an update that was counted can be tried again, and one that was refused isn't mailed tomorrow" {
  var db = State {}
  for i in 0..50 { _ = db.use_allowance(anns(i), today, today) }
  expect db.use_allowance(anns(49), today, today) is :used_earlier
  expect db.use_allowance(anns(49), today, today + 24h) is :used(_)
  expect db.use_allowance(anns(50), today, today + 24h) is :refused
}
