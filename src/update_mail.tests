import server/scenarios { Checkpoint, anonymous, checkpoint, move_clock, wait }
import ./account { joined, mailed_code, signed_in }
import ./classes { three_classes }
import ./main { play }
import ./moves
import ./requests { ask, asker, cancel }
import ./reset
import ./updates

with scenarios

fn mails_to(name: Str, since: Checkpoint) -> Int {
  since.outgoing_calls("MAIL {name}@example.com").size
}

test "two members who pass a place 140 times are each mailed 50 updates that day" {
  play(() => {
    (_, _, barre) = three_classes()
    members = [asker("ann", [barre]), joined("cy")]
    first_day = checkpoint()
    for turn in 0..140 {
      ask(members[1 - turn % 2], [barre])
      cancel(members[turn % 2])
    }

    wait(5m)
    expect mails_to("ann", first_day) == 50 and mails_to("cy", first_day) == 50
    expect scenarios.stored_rows("notices").size == 140
    latest_moves = signed_in("admin").send(Server.moves.latest())
    for i, member in members {
      expect member.send(Server.updates.mine())[0].id > latest_moves[i].id
    }

    resetting = checkpoint()
    anonymous().send(Server.reset.send_link("ann@example.com"))
    anonymous().send(Server.reset.set_password(mailed_code("ann", resetting), "a-password"))

    next_day = checkpoint()
    move_clock(24h)
    ask(members[1], [barre])
    cancel(signed_in("ann"))
    wait(30m)
    expect mails_to("ann", next_day) == 0 and mails_to("cy", next_day) == 1
  })
}
