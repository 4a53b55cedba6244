fn places(db: State) -> List<Text> { db.requests.all().values().map(it => it.place() else "") }

test "a request whose class has started is passed over" {
  var db = sample_state()
  db.classes.put("spin", class_with(1, starts: today + 1h))
  expect db.waiting_list("yoga", today) == ["2", "3"]
  expect db.waiting_list("yoga", today + 1h) == ["3"]

  db.requests.remove("1")
  db.fill_places(["yoga"], today + 1h)
  expect places(db) == ["spin", "yoga"]
}

test "a request that's saved as older builds saved them is moved at the last moment" {
  var db = sample_state()
  db.requests.put("2", Request {
    member_id: "bo",
    made_at: today,
    choices: ["yoga", "spin"],
    awaited_count: 1,
  })

  db.requests.remove("1")
  db.fill_places(["yoga"], today + 24h - 1ms)
  expect places(db) == ["yoga", ""]
}

test "a chain can run through hundreds of classes" {
  var db = State {}
  for i in 0..=500 { db.classes.insert("{i}", class_with(1)) }
  for i in 1..=500 {
    db.requests.insert(i.zero_pad(3), request_by("member {i}", ["{i - 1}", "{i}"], holding: "{i}"))
  }

  db.fill_places(["0"], today)
  expect places(db) == List.filled_by(500, i => "{i}")
}

// ## A plain model
// Here there are no chains. Everyone starts again with nothing, and picks in the order they asked.

type Kind = yoga | spin | barre | boxing

type Step = ask(Kind, Kind, Kind) | withdraw(u8) | add_place(Kind)

fn picked_afresh(db: State) -> List<Text> {
  var picked = List<Text>()
  for request in db.requests.all().values() {
    best = request.choices.first_where(id => {
      picked.count(taken => taken == id) < (db.classes.get(id) else never).details.places
    })

    picked.push(best else "")
  }

  picked
}

fn take_step(edit db: State, step: Step, new_id: Str) {
  match step {
    :ask(first, second, third) => {
      var choices = List<Text>()
      for kind in [first, second, third] {
        if not choices.has(kind.name) { choices.push(kind.name) }
      }

      db.requests.insert(new_id, request_by(new_id, choices))
      db.fill_places(choices, today)
    }
    :withdraw(number) => {
      ids = db.requests.all().keys()
      if ids.is_empty() { return }
      id = ids[Int(number) % ids.size]
      released = db.requests.get(id)?.place()
      db.requests.remove(id)
      if released is some(class_id) { db.fill_places([class_id], today) }
    }
    :add_place(kind) => {
      _ = db.classes.update(kind.name, class => {
        class.details.places = min(class.details.places + 1, 500)
      })

      db.fill_places([kind.name], today)
    }
  }
}

test "after any history, the places are those that picking afresh would give" (steps: List<Step>) {
  var db = State {}
  for kind in Kind.all { db.classes.insert(kind.name, class_with(1)) }
  for i, step in steps {
    take_step(edit db, step, i.zero_pad(6))
    expect places(db) == picked_afresh(db)
  }
}
