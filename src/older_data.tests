// What the server does at its start with data that an older build saved.
import server/scenarios { checkpoint, kill, set_disk_fault, start, wait }
import ./helpers/accounts { disable, enable, signed_in }
import ./helpers/asking { asker, cancel, standings }
import ./helpers/casts { ann_bo_and_cy }
import ./helpers/class_edits { change }
import ./helpers/inbox { first_lines_to }
import ./helpers/older_build
import ./helpers/publishing { three_classes }
import ./helpers/relay { set_trouble }
import ./main { play }

with scenarios

test "a member whom an older build disabled waits for nothing too" {
  play(() => {
    ((yoga, spin, _), admin) = (three_classes(), signed_in("admin"))
    (ann, _, cy) = ann_bo_and_cy(yoga, spin)
    kill()
    older_build.disable_account("bo")
    start([])
    expect standings(cy) == ["Yoga 1/1"]
    cancel(ann)
    cancel(cy)
    expect standings(enable(admin, "bo")) == ["Yoga held", "Spin not needed"]
  })
}

test "a server that has a disabled member still starts when its disk is full" {
  play(() => {
    ((yoga, spin, _), admin) = (three_classes(), signed_in("admin"))
    (_, _, cy) = ann_bo_and_cy(yoga, spin)
    disable(admin, "bo")
    kill()
    set_disk_fault(:full, optional: true)
    start([])
    expect standings(cy) == ["Yoga 1/1"]
  })
}

test "an older build's unsent mail goes out in order, apart from any that a later one overtook" {
  play(() => {
    ((yoga, _, _), admin) = (three_classes(), signed_in("admin"))
    asker("bo", [yoga])
    set_trouble(:down)
    for number in 0..4 {
      change(admin, yoga, it => { it.note = "{number}" })
    }

    (unsent, expected): (List<Int>, Text) =
      each(([2, 0, 3, 1], "01234"), ([3, 2], "234"), ([3, 0], "34"), ([1], "4"))
    kill()
    older_build.leave_unsent("bo", unsent)
    for _ in 0..2 {
      start([])
      wait(1m)
      kill()
    }

    since = checkpoint()
    set_trouble(:no_trouble)
    start([])
    change(admin, yoga, it => { it.note = "4" })
    wait(30m)
    expect first_lines_to("bo", since).join("").replace("Note: ", "") == expected
  })
}
