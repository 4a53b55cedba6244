// Each member's updates are mailed in the order that they were made.
import sim
import server/scenarios {
  Behavior, anonymous, checkpoint, kill, listen_at, move_clock, power_loss, set_disk_fault,
  set_peer, set_peer_behavior, start, wait,
}
import ./helpers/accounts { disable, enable, mailed_code, signed_in }
import ./helpers/asking { ask, asker, cancel }
import ./helpers/class_edits { change }
import ./helpers/inbox { first_lines_to, subjects_to }
import ./helpers/older_build
import ./helpers/publishing { three_classes }
import ./main { play, play_with_relay }
import ./reset

with scenarios

// Has the relay answer mail to them with this status, and take everyone else's.
fn answer_mail_to(name: Str, status: Int) {
  behavior = Behavior { response: :status(status), path: "{name}@example.com" }
  set_peer_behavior("smtp", behavior, optional: true)
}

test "a move that an outage held up is mailed before the next one, even after a restart" {
  play(() => {
    (yoga, spin, barre) = three_classes()
    (ann, cy, _) = (asker("ann", [yoga]), asker("cy", [spin]), asker("bo", [yoga, spin, barre]))
    since = checkpoint()
    set_peer("smtp", :down)
    cancel(cy)
    wait(20m)
    if each(false, true) {
      kill()
      start([])
    }

    set_peer("smtp", :ok)
    cancel(ann)
    wait(15m)
    expect subjects_to("bo", since) == ["You have a place in Spin", "You have a place in Yoga"]
  })
}

test "an update that's put off holds up just its member's later ones, until it's refused for good" {
  play(() => {
    ((yoga, spin, _), admin) = (three_classes(), signed_in("admin"))
    _ = (asker("bo", [yoga]), asker("cy", [spin]))
    since = checkpoint()
    answer_mail_to("bo", 451)
    change(admin, yoga, it => { it.note = "first" })
    wait(6m)

    // The relay can't tell Bo's mails apart, so it takes them between two tries of the first.
    set_peer("smtp", :ok)
    change(admin, yoga, it => { it.note = "second" })
    change(admin, spin, it => { it.note = "Cy's" })
    anonymous().send(Server.reset.send_link("bo@example.com"))
    anonymous().send(Server.reset.set_password(mailed_code("bo", since), "a-password"))
    wait(1m)
    expect first_lines_to("bo", since).size == 1 and first_lines_to("cy", since) == ["Note: Cy's"]

    // A slow disk leaves time to mend the relay between the refusal and the next mail.
    refusing = checkpoint()
    answer_mail_to("bo", 550)
    set_disk_fault(:slow(2s))
    for _ in 0..1000 {
      if not refusing.was_logged("the mail was refused") { wait(500ms) }
    }

    set_peer("smtp", :ok)
    set_disk_fault(:ok)
    wait(30m)
    expect first_lines_to("bo", refusing) == ["Note: second"]
  })
}

test "an update that has failed for three days is given up, and the later ones go on" {
  set_time_limit(2m)
  play(() => {
    ((yoga, _, _), admin) = (three_classes(), signed_in("admin"))
    asker("bo", [yoga])
    cause(each(Trouble.down, :puts_off_bo, :hanging, :lost_replies))
    for note in ["first", "second", "third"] {
      change(admin, yoga, it => { it.note = note })
    }

    since = checkpoint()
    wait(15m)  // The three days begin at the first failure, which a long wait would jump past.
    wait(71h)
    expect not since.was_logged("gave up") and not first_lines_to("bo", since).has("Note: second")
    wait(2h)
    expect since.was_logged("gave up")

    cause(:no_trouble)
    mended = checkpoint()
    wait(30m)
    expect first_lines_to("bo", mended) == ["Note: second", "Note: third"]
  })
}

test "each update has its own three days, even if a silent relay makes every try time out" {
  set_time_limit(2m)
  play_with_relay("127.0.0.1:2525", () => {
    listen_at("relay", 2525)
    ((yoga, _, _), admin) = (three_classes(), signed_in("admin"))
    ask(admin, [yoga])
    for note in ["first", "second"] {
      change(admin, yoga, it => { it.note = note })
    }

    for _ in 0..2 {
      since = checkpoint()
      wait(80h)
      expect since.was_logged("gave up")
    }
  })
}

test "updates that aren't mailed while their member is disabled don't hold up the next" {
  play(() => {
    ((yoga, _, _), admin) = (three_classes(), signed_in("admin"))
    asker("bo", [yoga])
    since = checkpoint()
    cause(:down)
    for note in ["first", "second"] {
      change(admin, yoga, it => { it.note = note })
    }

    disable(admin, "bo")
    cause(:no_trouble)
    wait(15m)
    enable(admin, "bo")
    change(admin, yoga, it => { it.note = "third" })
    wait(1m)
    expect first_lines_to("bo", since) == ["Note: third"]
  })
}

test "an older build's unsent mail goes out in order, apart from any that a later one overtook" {
  play(() => {
    ((yoga, _, _), admin) = (three_classes(), signed_in("admin"))
    asker("bo", [yoga])
    cause(:down)
    for number in 0..4 {
      change(admin, yoga, it => { it.note = "{number}" })
    }

    (unsent, expected): (List<Int>, Text) =
      each(([2, 0, 3, 1], "01234"), ([3, 2], "234"), ([3, 0], "34"), ([1], "4"))
    kill()
    older_build.leave_unsent("bo", unsent)
    for _ in 0..2 {
      start([])
      wait(1m)
      kill()
    }

    since = checkpoint()
    cause(:no_trouble)
    start([])
    change(admin, yoga, it => { it.note = "4" })
    wait(30m)
    expect first_lines_to("bo", since).join("").replace("Note: ", "") == expected
  })
}

type Trouble = no_trouble | down | lost_replies | hanging | slow | puts_off_bo | refuses_bo

fn cause(trouble: Trouble) {
  set_peer("smtp", :ok)
  match trouble {
    :no_trouble => {}
    :down => set_peer("smtp", :down, optional: true)
    :lost_replies => set_peer("smtp", :drop, optional: true)
    :hanging => set_peer("smtp", :stall, optional: true)
    :slow => set_peer("smtp", :slow(1s), optional: true)
    :puts_off_bo => answer_mail_to("bo", 451)
    :refuses_bo => answer_mail_to("bo", 550)
  }
}

test "whatever the relay and the server do, updates come in order, and only a refused one is lost" (
  _run: Int,
) {
  set_time_limit(5m)
  play(() => {
    ((yoga, _, _), admin) = (three_classes(), signed_in("admin"))
    _ = (asker("ann", [yoga]), asker("bo", [yoga]))
    since = checkpoint()
    var made = List<Text>(), may_be_refused = 0
    for _ in 0..6 {
      trouble = sim.one_of(Trouble.all)
      cause(trouble)
      for _ in 0..Sim.below(4) {
        note = (made.size + 1).zero_pad(2)
        change(admin, yoga, it => { it.note = note })
        made.push("Note: {note}")
      }

      wait(sim.one_of([1ms, 1500ms, 1m, 7m]))
      if trouble is :refuses_bo { may_be_refused = made.size }
      match Sim.below(6) {
        1 => {
          kill()
          start([])
        }
        2 => {
          power_loss()
          start([])
        }
        3 => move_clock(sim.one_of([-10m, 10h]))
        else => {}
      }
    }

    cause(:no_trouble)
    wait(2h)

    // A mail whose reply was lost is sent again, but never after a later one.
    for (name, due) in [("ann", made[..]), ("bo", made[may_be_refused..])] {
      mailed = first_lines_to(name, since)
      expect mailed == mailed.sorted() and due.all(it => mailed.has(it))
    }
  })
}
