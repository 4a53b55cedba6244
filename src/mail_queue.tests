// Each member's updates are mailed in the order that they were made.
import sim
import server/scenarios {
  anonymous, checkpoint, kill, move_clock, power_loss, set_disk_fault, set_peer, start, wait,
}
import ./helpers/accounts { disable, enable, mailed_code, signed_in }
import ./helpers/asking { asker, cancel }
import ./helpers/class_edits { change }
import ./helpers/inbox { first_lines_to, subjects_to }
import ./helpers/publishing { three_classes }
import ./helpers/relay { Trouble, answer_mail_to, set_trouble }
import ./main { play }
import ./reset

with scenarios

test "a move that an outage held up is mailed before the next one, even after a restart" {
  play(() => {
    (yoga, spin, barre) = three_classes()
    (ann, cy, _) = (asker("ann", [yoga]), asker("cy", [spin]), asker("bo", [yoga, spin, barre]))
    since = checkpoint()
    set_peer("smtp", :down)
    cancel(cy)
    wait(20m)
    if each(false, true) {
      kill()
      start([])
    }

    set_peer("smtp", :ok)
    cancel(ann)
    wait(15m)
    expect subjects_to("bo", since) == ["You have a place in Spin", "You have a place in Yoga"]
  })
}

test "an update that's put off holds up just its member's later ones, until it's refused for good" {
  play(() => {
    ((yoga, spin, _), admin) = (three_classes(), signed_in("admin"))
    _ = (asker("bo", [yoga]), asker("cy", [spin]))
    since = checkpoint()
    answer_mail_to("bo", 451)
    change(admin, yoga, it => { it.note = "first" })
    wait(6m)

    // The relay can't tell Bo's mails apart, so it takes them between two tries of the first.
    set_peer("smtp", :ok)
    change(admin, yoga, it => { it.note = "second" })
    change(admin, spin, it => { it.note = "Cy's" })
    anonymous().send(Server.reset.send_link("bo@example.com"))
    anonymous().send(Server.reset.set_password(mailed_code("bo", since), "a-password"))
    wait(1m)
    expect first_lines_to("bo", since).size == 1 and first_lines_to("cy", since) == ["Note: Cy's"]

    // A slow disk leaves time to mend the relay between the refusal and the next mail.
    refusing = checkpoint()
    answer_mail_to("bo", 550)
    set_disk_fault(:slow(2s))
    for _ in 0..1000 {
      if not refusing.was_logged("the mail was refused") { wait(500ms) }
    }

    set_peer("smtp", :ok)
    set_disk_fault(:ok)
    wait(30m)
    expect first_lines_to("bo", refusing) == ["Note: second"]
  })
}

test "updates that aren't mailed while their member is disabled don't hold up the next" {
  play(() => {
    ((yoga, _, _), admin) = (three_classes(), signed_in("admin"))
    asker("bo", [yoga])
    since = checkpoint()
    set_trouble(:down)
    for note in ["first", "second"] {
      change(admin, yoga, it => { it.note = note })
    }

    disable(admin, "bo")
    set_trouble(:no_trouble)
    wait(15m)
    enable(admin, "bo")
    change(admin, yoga, it => { it.note = "third" })
    wait(1m)
    expect first_lines_to("bo", since) == ["Note: third"]
  })
}

test "whatever the relay and the server do, updates come in order, and only a refused one is lost" (
  _run: Int,
) {
  set_time_limit(5m)
  play(() => {
    ((yoga, _, _), admin) = (three_classes(), signed_in("admin"))
    _ = (asker("ann", [yoga]), asker("bo", [yoga]))
    since = checkpoint()
    var made = List<Text>(), may_be_refused = 0
    for _ in 0..6 {
      trouble = sim.one_of(Trouble.all)
      set_trouble(trouble)
      for _ in 0..Sim.below(4) {
        note = (made.size + 1).zero_pad(2)
        change(admin, yoga, it => { it.note = note })
        made.push("Note: {note}")
      }

      wait(sim.one_of([1ms, 1500ms, 1m, 7m]))
      if trouble is :refuses_bo { may_be_refused = made.size }
      match Sim.below(6) {
        1 => {
          kill()
          start([])
        }
        2 => {
          power_loss()
          start([])
        }
        3 => move_clock(sim.one_of([-10m, 10h]))
        else => {}
      }
    }

    set_trouble(:no_trouble)
    wait(2h)

    // A mail whose reply was lost is sent again, but never after a later one.
    for (name, due) in [("ann", made[..]), ("bo", made[may_be_refused..])] {
      mailed = first_lines_to(name, since)
      expect mailed == mailed.sorted() and due.all(it => mailed.has(it))
    }
  })
}
