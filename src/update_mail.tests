// Which updates are mailed, and when one is given up. mail_queue.tests has their order, and
// mail_limit.tests has how many go in a day.
import test_tabs
import server/scenarios { checkpoint, kill, last_as_reply, listen_at, start, wait }
import ./class { Details }
import ./helpers/accounts { invited, signed_in }
import ./helpers/asking { ask, asker, cancel }
import ./helpers/class_edits { change }
import ./helpers/inbox { first_lines_to, mails_to }
import ./helpers/pages { read_all }
import ./helpers/publishing { published, three_classes, with_kim }
import ./helpers/relay { Trouble, set_trouble }
import ./main { play, play_with_relay }
import ./people

with scenarios

test "a move is mailed to its member alone, even if the server is killed first" {
  play(() => {
    (yoga, _, _) = three_classes()
    (ann, _, _) = (asker("ann", [yoga]), asker("bo", [yoga]), asker("cy", [yoga]))
    since = checkpoint()
    cancel(ann)
    kill()
    start([])
    wait(5m)

    to_bo = mails_to("bo", since)
    body = last_as_reply(to_bo).body
    expect body.starts_with("Your turn came for Yoga on Tue, Mar 2 at 6:00 PM.")
    expect body.contains("https://app.example/requests")
    for other in ["ann", "cy"] { expect mails_to(other, since).is_empty() }
  })
}

test "an edit's changes are mailed before the move that it makes" with test_tabs {
  play(() => {
    admin = signed_in("admin")
    yoga = published(admin, Details {
      ..with_kim("Yoga", "2027-03-02"),
      places: 1,
      note: "Bring a mat.",
    })

    _ = (asker("ann", [yoga]), asker("bo", [yoga]))
    since = checkpoint()
    change(admin, yoga, it => { it = Details { ..it, places: 2, instructor: "", note: "" } })
    wait(1m)

    mails = mails_to("bo", since)
    expect mails.map(it => it.header("subject"))
      == ["A change to Yoga on Tue, Mar 2 at 6:00 PM", "You have a place in Yoga"]
    expect mails[0].body.lines()[0]
      == "Its instructor is now to be announced. Its note no longer applies."
    expect read_all(admin.open_tab("/moves"), ".chain h2") == ["Admin made more room"]
  })
}

test "a disabled member gets no mail, and doesn't hold up anyone else's" {
  play(() => {
    ((yoga, _, _), admin, (bo, bo_id)) = (three_classes(), signed_in("admin"), invited("bo"))
    ask(bo, [yoga])
    asker("cy", [yoga])
    admin.send(Server.people.set_disabled(bo_id, true))
    since = checkpoint()
    change(admin, yoga, it => { it.room = "Loft" })
    wait(5m)
    expect mails_to("bo", since).is_empty()
    expect mails_to("cy", since).size == 1
  })
}

// ## Giving up

test "an update that has failed for three days is given up, and the later ones go on" {
  set_time_limit(2m)
  play(() => {
    ((yoga, _, _), admin) = (three_classes(), signed_in("admin"))
    asker("bo", [yoga])
    set_trouble(each(Trouble.down, :puts_off_bo, :hanging, :lost_replies))
    for note in ["first", "second", "third"] {
      change(admin, yoga, it => { it.note = note })
    }

    since = checkpoint()
    wait(15m)  // The three days begin at the first failure, which a long wait would jump past.
    wait(71h)
    expect not since.was_logged("gave up") and not first_lines_to("bo", since).has("Note: second")
    wait(2h)
    expect since.was_logged("gave up")

    set_trouble(:no_trouble)
    mended = checkpoint()
    wait(30m)
    expect first_lines_to("bo", mended) == ["Note: second", "Note: third"]
  })
}

test "each update has its own three days, even if a silent relay makes every try time out" {
  set_time_limit(2m)
  play_with_relay("127.0.0.1:2525", () => {
    listen_at("relay", 2525)
    ((yoga, _, _), admin) = (three_classes(), signed_in("admin"))
    ask(admin, [yoga])
    for note in ["first", "second"] {
      change(admin, yoga, it => { it.note = note })
    }

    for _ in 0..2 {
      since = checkpoint()
      wait(80h)
      expect since.was_logged("gave up")
    }
  })
}
