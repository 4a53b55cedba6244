import calls { Edit, LateEdit, Seen }
import server/access_test { Customer }
import server/scenarios { Reply, TestClient, anonymous, checkpoint, wait }
import server/two_worlds
import ../share/label { Label }
import ./classes
import ./helpers/accounts { invited, joined, mailed_code, signed_in }
import ./helpers/asking { ask, asker, cancel, seen_by, standings }
import ./helpers/class_edits { change }
import ./helpers/publishing { details_of, published, three_classes }
import ./main { play }
import ./people
import ./requests { Holding }
import ./reset
import ./updates

// This fails if a user can see or change what's another's, or use what's only for staff. It finds
// each export by itself. What the app is meant to share is listed here.
test "each route keeps users apart" with scenarios {
  set_time_limit(5m)
  access_test.run(play, set_up_users, [
    :shared("/_calls/account/join"),
    :shared("/_calls/reset/*"),
    :shared("/_calls/timetable/upcoming"),
    :shared_input("POST /_calls/requests/make", "id"),  // Any member may ask for any class.
  ])
}

// The test above lets a `:shared` route send anything. The next two play a scene twice, changing
// only a secret, and fail if any route then sends an outsider something different.
test "only staff can tell what a member's email address is" with scenarios {
  set_time_limit(5m)
  two_worlds.run(play, worlds => {
    (admin, (bo, _)) = (signed_in("admin"), invited("bo"))
    _ = worlds.secretly_either(
      owner: admin,
      outsiders: [bo, anonymous()],
      () => admin.post_call(Server.people.invite("Ann", "ann@example.com", :member)),
      () => admin.post_call(Server.people.invite("Ann", "amy@example.com", :member)),
    )
    try_class_calls([bo, anonymous()], three_classes().0)
  })
}

test "a member can't tell who is ahead of them, or what backups they chose" with scenarios {
  set_time_limit(5m)
  two_worlds.run(play, worlds => {
    ((yoga, spin, barre), admin) = (three_classes(), signed_in("admin"))
    (ann, bo, cy, di) = (asker("ann", [yoga]), joined("bo"), joined("cy"), joined("di"))
    _ = worlds.secretly_either(
      owner: admin,
      outsiders: [di, anonymous()],
      () => post_request(bo, [yoga, spin]),
      () => post_request(cy, [yoga, spin, barre]),
    )

    // Di is moved into the place that the secret person leaves.
    ask(di, [yoga, spin])
    cancel(ann)
    try_class_calls([di, anonymous()], barre)
    try_resetting([di, anonymous()], "ann")
  })
}

test "a member can't tell which of those ahead of them is disabled" with scenarios {
  set_time_limit(5m)

  // The test would sign in with Cy's own password, and Cy is meant to be told.
  two_worlds.run(play, except: ["POST /_calls/account/sign_in"], worlds => {
    ((yoga, _, barre), admin) = (three_classes(), signed_in("admin"))
    ((bo, bo_id), (cy, cy_id), di) = (invited("bo"), invited("cy"), joined("di"))
    for member in [admin, bo, cy, di] { ask(member, [yoga]) }
    _ = worlds.secretly_either(
      owner: admin,
      outsiders: [di, anonymous()],
      () => admin.post_call(Server.people.set_disabled(bo_id, true)),
      () => admin.post_call(Server.people.set_disabled(cy_id, true)),
    )
    expect standings(di) == ["Yoga 2/2"]
    di.send(Server.requests.drop_choice(seen_by(di), yoga.id))
    ask(di, [yoga])
    try_class_calls([di, anonymous()], barre)
  })
}

test "someone else's request is refused just as one that doesn't exist is" with scenarios {
  play(() => {
    (yoga, spin, _) = three_classes()
    (anns_id, bo) = (copy seen_by(asker("ann", [yoga])).value.request_id, joined("bo"))

    // A right guess at Ann's class has to get the same answer as a wrong one.
    guess = each(yoga, spin)
    expect refusals(bo, anns_id, guess) == refusals(bo, "made-up", guess)
  })
}

fn refusals(member: TestClient, request_id: Str, place: Label) -> List<Text> {
  seen = Seen.of(Holding { request_id, place })
  attempts = [
    Server.requests.withdraw(seen),
    Server.requests.drop_choice(seen, place.id),
    Server.requests.set_notice(request_id, 2),
    Server.requests.take_place(seen, Seen.of(place)),
  ]
  attempts.map(call => member.post_call(call)).map(reply => "{reply.status()} {reply.body}")
}

fn post_request(member: TestClient, ranking: List<Label>) -> Reply {
  member.post_call(Server.requests.make(Seen.of(ranking)))
}

// Makes the calls for which two_worlds can't think up arguments.
fn try_class_calls(outsiders: [TestClient], label: Label) {
  details = details_of(label.title)
  for outsider in outsiders {
    _ = outsider.post_call(Server.classes.publish(details, 1))
    _ = outsider.post_call(Server.classes.update(label.id, Edit.of(details, details)))
    _ = outsider.post_call(Server.classes.update_weeks(label.id, LateEdit {
      was: details,
      now: details,
    }))

    _ = outsider.post_call(Server.classes.remove(Seen.of(label)))
    _ = post_request(outsider, [label])
  }
}

fn try_resetting(outsiders: [TestClient], name: Str) {
  for outsider in outsiders {
    wait(10m)
    since = checkpoint()
    outsider.send(Server.reset.send_link("{name}@example.com"))
    outsider.send(Server.reset.set_password(mailed_code(name, since), "another-password"))
  }
}

// List what a lower role may use after `except`, so that a route that's added later is refused too.
const only_for_admins = """
  /_calls/people/* except /_calls/people/list /_calls/people/invite /_calls/people/withdraw
  /_calls/people/set_disabled
  """

// This is called for each of two users, on one server. If the test can't make an export work, it
// prints a line to add here, and a release waits for that.
fn set_up_users(name: Str) -> Customer {
  (user, signed_out, admin) = (joined(name), joined("old-{name}"), signed_in("admin"))
  expect signed_out.post("/_calls/sign_out", "").status() == 204
  ((clerk, _), (leaver, leaver_id)) =
    (invited("clerk-{name}", :staff), invited("left-{name}", :staff))

  yoga = published(admin, details_of("Yoga", places: 5))
  ask(user, [yoga])
  change(admin, yoga, it => { it.note = "Welcome, {name}." })
  user.send(Server.updates.mark_read(user.send(Server.updates.mine())[0].id))

  tonight = published(admin, details_of("Spin", day: "2027-03-01"))
  user.send(Server.requests.drop_choice(Seen.of(ask(user, [tonight])), tonight.id))
  ask(clerk, [tonight])
  too_late = ask(user, [tonight], hours: 24)
  cancel(clerk)
  user.send(Server.requests.take_place(Seen.of(too_late), Seen.of(tonight)))

  Customer {
    people: [user],
    staff: [copy admin, copy clerk],  // They may see every user's data.
    staff_only: ["/_calls/people/*", "/_calls/classes/*", "/_calls/rosters/*", "/_calls/moves/*"],
    refused: [(signed_out, "/_calls/account/my_name"), (clerk, only_for_admins)],
    leavers: [(leaver, admin.new_call(Server.people.set_disabled(leaver_id, true)))],
  }
}
