import tasks
import server/scenarios { TestClient, anonymous, kill, start, wait }
import ./account { joined, signed_in }
import ./classes { details_of, published, three_classes }
import ./main { play }

with scenarios

pub fn ask(member: TestClient, ranking: List<Label>) -> ignorable Holding {
  member.send(Server.requests.make(Seen.of(ranking)))
}

// Has someone join and make a request.
pub fn asker(name: Str, ranking: List<Label>) -> ignorable TestClient {
  member = joined(name)
  ask(member, ranking)
  member
}

// Describes each choice in a member's open requests.
pub fn standings(member: TestClient) -> List<Text> {
  choices = member.send(Server.requests.mine()).open.flat_map(it => copy it.choices)
  choices.map(choice => match choice.standing {
    :held => "{choice.label.title} held"
    :waiting(turn) => "{choice.label.title} {turn.position}/{turn.list_size}"
    :missed => "{choice.label.title} missed"
    :not_needed => "{choice.label.title} not needed"
  })
}

test "a request gets its best choice that has room, and waits for those above it" {
  play(() => {
    (yoga, spin, barre) = three_classes()
    ann = asker("ann", [yoga, spin])
    bo = asker("bo", [yoga, spin, barre])
    cy = asker("cy", [spin, yoga])
    expect standings(ann) == ["Yoga held", "Spin not needed"]
    expect standings(bo) == ["Yoga 1/2", "Spin held", "Barre not needed"]
    expect standings(cy) == ["Spin 1/1", "Yoga 2/2"]
  })
}

test "a request ranks one, two or three different classes" {
  play(() => {
    ((yoga, spin, barre), ann) = (three_classes(), joined("ann"))
    boxing = published(signed_in("admin"), details_of("Boxing"))
    expect ask(ann, []) fails e and e.message == "Choose one, two or three classes."
    expect ask(ann, [yoga, spin, barre, boxing]) fails e
      and e.message == "Choose one, two or three classes."
    expect ask(ann, [yoga, spin, yoga]) fails e and e.message == "You've chosen Yoga twice."
    expect ask(ann, [spin, Label { ..yoga, id: "made-up" }]) fails e
      and e.message == "That class is no longer on the timetable."
    expect ask(anonymous(), [yoga]) fails e and e.kind is :signed_out
    expect standings(ann).is_empty()
  })
}

test "a member can't ask again for a class that they hold or are waiting for" {
  play(() => {
    (yoga, spin, barre) = three_classes()
    asker("ann", [yoga])
    bo = asker("bo", [yoga, spin, barre])
    expect ask(bo, [yoga]) fails e and e.message == "Yoga is already in one of your requests."
    expect ask(bo, [barre, spin]) fails e
      and e.message == "Spin is already in one of your requests."
    expect ask(bo, [barre]).place == barre
  })
}

test "a request is over once its class starts, and its member can ask again for the others" {
  play(() => {
    (yoga, spin, _) = three_classes()
    asker("ann", [spin])
    (bo, cy) = (asker("bo", [spin, yoga]), asker("cy", [yoga, spin]))
    wait(33h)
    expect standings(bo).is_empty()
      and bo.send(Server.requests.mine()).past[0].holding.place == yoga
    expect standings(cy) == ["Yoga missed", "Spin 1/1"]
    expect ask(joined("di"), [yoga]) fails e and e.message == "Yoga has already started."

    ask(bo, [spin])
    expect standings(bo) == ["Spin 2/2"]
  })
}

test "five people race for two places, and the other three each get a turn of their own" {
  play(() => {
    simulate(only: [], () => {
      yoga = published(signed_in("admin"), details_of("Yoga", places: 2))
      members = ["ann", "bo", "cy", "di", "ed"].map(joined)
      _ = tasks.map_index(members.size, i => ask(members[i], [yoga]))
      expect members.flat_map(standings).sorted()
        == ["Yoga 1/3", "Yoga 2/3", "Yoga 3/3", "Yoga held", "Yoga held"]
    })
  })
}

test "a request is made once and keeps its turn, even if the server is killed" {
  play(() => {
    (yoga, _, _) = three_classes()
    asker("ann", [yoga])
    bo = joined("bo")
    same_call = bo.with_header("idempotency-key", "first-request")
    ask(same_call, [yoga])
    kill()
    start([])
    cy = asker("cy", [yoga])
    ask(same_call, [yoga])
    expect standings(bo) == ["Yoga 1/2"] and standings(cy) == ["Yoga 2/2"]
  })
}
