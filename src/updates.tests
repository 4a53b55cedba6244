import test_tabs
import server/scenarios { becomes_true, stored_rows, wait }
import ./helpers/accounts { signed_in }
import ./helpers/asking { ask, asker, cancel }
import ./helpers/casts { chain_of_four }
import ./helpers/class_edits { change }
import ./helpers/inbox { stored_updates, told }
import ./helpers/pages { read_all }
import ./helpers/publishing { three_classes }
import ./main { play }

with scenarios

test "everyone whom a chain moves is told, and nobody else" {
  play(() => {
    (yoga, spin, barre) = three_classes()
    (ann, bo, cy, di) = chain_of_four(yoga, spin, barre)
    ed = asker("ed", [yoga])
    cancel(ann)
    expect told(bo) == [
      "Your turn came for Yoga on Tue, Mar 2 at 6:00 PM. It replaces your place in Spin on Wed, Mar 3 at 6:00 PM.",
    ]
    expect told(di) == ["Your turn came for Barre on Thu, Mar 4 at 6:00 PM."]
    expect told(cy).size == 1 and told(ann).is_empty() and told(ed).is_empty()
  })
}

test "a change to a class reaches those who are in it or waiting for it" {
  play(() => {
    (yoga, spin, _) = three_classes()
    (ann, bo, cy) = (asker("ann", [yoga]), asker("bo", [yoga]), asker("cy", [spin, yoga]))
    change(signed_in("admin"), yoga, it => {
      it.time = it.time.plus(90m)
      it.room = "Loft"
      it.note = "Bring a mat."
    })

    expect told(ann)
      == ["It's now on Tue, Mar 2 at 7:30 PM. Its room is now Loft. Note: Bring a mat."]
    expect told(bo) == told(ann) and told(cy).is_empty()
  })
}

test "a new name, day or time zone gets an update, but not for a request that's over" {
  play(() => {
    ((yoga, spin, _), admin) = (three_classes(), signed_in("admin"))
    (ann, bo) = (asker("ann", [spin]), asker("bo", [spin, yoga]))
    wait(33h)
    change(admin, spin, it => { it.title = "Cycle" })
    change(admin, spin, it => { it.day = it.day.plus_days(1) else never })
    change(admin, spin, it => { it.zone = "Europe/Berlin" })
    expect told(ann) == [
      "Its time zone is now Europe/Berlin.",
      "It's now on Thu, Mar 4 at 6:00 PM.",
      "It's now called Cycle.",
    ]
    expect told(bo).is_empty()
  })
}

test "only the 20 latest updates are listed" {
  play(() => {
    ((yoga, _, _), admin) = (three_classes(), signed_in("admin"))
    ann = asker("ann", [yoga])
    for number in 1..=21 {
      change(admin, yoga, it => { it.note = "{number}" })
    }

    expect told(ann) == List.filled_by(20, i => "Note: {21 - i}")
  })
}

test "new updates are counted until they're marked as read" with test_tabs {
  play(() => {
    ((yoga, _, _), admin) = (three_classes(), signed_in("admin"))
    (ann, bo) = (asker("ann", [yoga]), asker("bo", [yoga]))
    change(admin, yoga, it => { it.instructor = "Maya" })
    change(admin, yoga, it => { it.places = 2 })
    expect told(ann) == ["Its instructor is now Maya."]

    bos_newest = copy bo.send(Server.updates.mine())[0].id
    expect ann.send(Server.updates.mark_read(bos_newest)) fails e and e.kind is :not_found

    tab = bo.open_tab("/requests")
    expect read_all(tab, ".unread") == ["2"]
    expect read_all(tab, ".new strong")
      == ["You have a place in Yoga", "A change to Yoga on Tue, Mar 2 at 6:00 PM"]
    tab.click("Mark as read")

    // A late call from another tab, which had seen only the first, doesn't make the second new
    // again.
    bo.send(Server.updates.mark_read(bo.send(Server.updates.mine())[1].id))
    wait(5s)
    expect read_all(tab, ".unread").is_empty()

    change(admin, yoga, it => { it.minutes = 45 })
    expect becomes_true(5s, () => read_all(tab, ".unread") == ["1"])
    expect read_all(tab, ".new p") == ["It now lasts 45 minutes."]
  })
}

test "two members who pass a place back and forth don't fill the server" {
  play(() => {
    (yoga, _, _) = three_classes()
    members = ["ann", "bo"].map(name => asker(name, [yoga]))
    for turn in 0..210 {
      cancel(members[turn % 2])
      ask(members[turn % 2], [yoga])
    }

    expect (stored_updates().size, stored_rows("chains").size) == (200, 100)
  })
}
