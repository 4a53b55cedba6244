// These tests break each rule on purpose. The mutations never do, so nothing else would notice if a
// rule were weakened or removed.

// Returns the name of the rule that refuses this edit, or "" if it's allowed. Sam is on the staff.
fn broken_rule(user_id: Str, now: Moment = today, make_edit: fn(edit State)) -> Text {
  broken_rule_from(sample_state(), user_id, now, make_edit)
}

fn broken_rule_from(before: State, user_id: Str, now: Moment, make_edit: fn(edit State)) -> Text {
  role = if user_id == "sam" { Role.staff } else { Role.member }
  var after = copy before, tx = saved_state.fake_tx(user_id, now, role.rank())
  make_edit(edit after)
  saved_state.run_rules(before, after, edit tx)
  if tx.broken_rule is some(rule) { "{rule.text()}" } else { "" }
}

test "only staff can set someone else's name" {
  expect broken_rule(each("ann", "sam"), db => db.names.put("ann", "Ann")) == ""
  expect broken_rule("bo", db => db.names.put("ann", "Ann")).contains("someone else's name")
}

test "only staff publish, change or remove a class" {
  id = each("barre", "boxing")
  expect broken_rule("sam", db => db.classes.put(id, class_with(2))) == ""
  expect broken_rule("ann", db => db.classes.put(id, class_with(2))).contains("only staff publish")
  expect broken_rule("ann", db => db.classes.remove("barre")).contains("only staff publish")
}

test "nobody can make a request for someone else" {
  added = request_by("di", ["yoga"])
  expect broken_rule("di", db => db.requests.put("4", added)) == ""
  expect broken_rule(each("ann", "sam"), db => db.requests.put("4", added))
    .contains("for someone else")
}

test "nobody makes a request while they have 20 open, but they keep any more that they have" {
  var before = sample_state()
  count = each(19, 20, 26)
  for i in 0..count {
    before.classes.insert("{i}", class_with(1))
    before.requests.insert("3-{i}", request_by("di", ["{i}"], holding: "{i}"))
  }

  rule =
    broken_rule_from(before, "di", today, db => db.requests.put("4", request_by("di", ["yoga"])))
  expect rule == if count < 20 { "" } else { "nobody makes a request while they have 20 open" }
  expect broken_rule_from(before, "di", today, db => db.requests.remove("3-0")) == ""
}

test "nobody loses a place or their turn through someone else's action" {
  (other, rule) = (each("di", "sam"), "nobody loses a place")
  expect broken_rule("cy", db => db.requests.remove("3")) == ""
  expect broken_rule(other, db => db.requests.remove(each("2", "3"))).contains(rule)

  worse = each(
    request_by("ann", ["yoga", "barre"], holding: "barre"),
    request_by("ann", ["yoga", "barre"]),
    request_by("ann", ["barre", "yoga"], holding: "barre"),
    request_by(other, ["yoga", "barre"], holding: "yoga"),
  )
  expect broken_rule(other, db => db.requests.put("1", worse)).contains(rule)
}

test "a request never joins a list after it's made" {
  more =
    each(request_by("cy", ["yoga", "spin"]), request_by("cy", ["yoga", "barre"], holding: "barre"))
  expect broken_rule("cy", db => db.requests.put("3", more)).contains("never joins a list")
}

test "not even its own member can reorder a request's choices, or add a backup" {
  rule = "never added to or reordered"
  with_backup = request_by("bo", ["yoga", "spin", "barre"], holding: "spin")
  swapped = request_by("bo", ["spin", "yoga"], holding: "spin")
  shorter = request_by("bo", ["spin"], holding: "spin")
  expect broken_rule("bo", db => db.requests.put("2", each(with_backup, swapped))).contains(rule)
  expect broken_rule("bo", db => db.requests.put("2", shorter)) == ""
}

test "a request ranks different classes" {
  twice = request_by("di", ["yoga", "spin", "yoga"])
  expect broken_rule("di", db => db.requests.put("4", twice)).contains("different classes")
}

test "nobody gets a second place in a class, or a second turn on its list" {
  (member, rule) = (each("ann", "bo", "cy"), "a second place")
  expect broken_rule(member, db => db.requests.put("4", request_by(member, ["yoga"])))
    .contains(rule)

  // Ann's first request has no use for Barre, which it ranks below her place.
  (again, backup) =
    (request_by("ann", ["yoga"], holding: "yoga"), request_by("ann", ["barre"], holding: "barre"))
  expect broken_rule("ann", db => db.requests.put("4", again)).contains(rule)
  expect broken_rule("ann", db => db.requests.put("4", backup)) == ""
}

test "once a class has started, it isn't changed, joined or left" {
  (starts, rule) = (today + 24h, "once a class has started")
  expect broken_rule("bo", starts - 1ms, db => db.requests.remove("2")) == ""
  expect broken_rule("bo", starts, db => db.requests.remove("2")).contains(rule)
  expect broken_rule("sam", starts, db => db.classes.put("barre", class_with(2))).contains(rule)

  late = request_by("di", ["barre"], holding: "barre")
  expect broken_rule("di", starts, db => db.requests.put("4", late)).contains(rule)
}

test "a request that's over keeps its ranking and its place" {
  (starts, rule) = (today + 24h, "a request that's over")
  shorter = request_by("bo", ["spin"], holding: "spin")
  expect broken_rule("bo", starts - 1ms, db => db.requests.put("2", shorter)) == ""
  expect broken_rule("bo", starts, db => db.requests.put("2", shorter)).contains(rule)
  expect broken_rule("cy", starts, db => db.requests.remove("3")).contains(rule)
}

test "a class is never given a time that has passed" {
  id = each("yoga", "boxing")
  expect broken_rule("sam", db => db.classes.put(id, class_with(1, starts: today + 1ms))) == ""
  expect broken_rule("sam", db => db.classes.put(id, class_with(1, starts: today)))
    .contains("has passed")
}

test "a new request goes to the back" {
  added = request_by("di", ["yoga"])
  expect broken_rule("di", db => db.requests.put("2a", added)).contains("goes to the back")
}

test "a class never has more people than places" {
  rule = "more people than places"
  (fits, extra) =
    (request_by("di", ["barre"], holding: "barre"), request_by("di", ["spin"], holding: "spin"))
  expect broken_rule("di", db => db.requests.put("4", fits)) == ""
  expect broken_rule("di", db => db.requests.put("4", extra)).contains(rule)
  expect broken_rule("sam", db => db.classes.remove("spin")).contains(rule)
}

fn give_anns_place(edit db: State, request_id: Str) {
  db.requests.remove("1")
  _ = db.requests.update(request_id, request => { request.awaited_count = 0 })
}

test "an open place goes to the earliest request that prefers it" {
  expect broken_rule("ann", db => give_anns_place(edit db, "2")) == ""
  expect broken_rule("ann", db => give_anns_place(edit db, "3")).contains("the earliest request")
}

test "no place is left open while someone is waiting for it" {
  rule = "no place is left open"
  expect broken_rule("ann", db => db.requests.remove("1")).contains(rule)
  expect broken_rule("di", db => db.requests.put("4", request_by("di", ["barre"]))).contains(rule)
  expect broken_rule("sam", db => db.classes.put("yoga", class_with(2))).contains(rule)
}

// Bo needs 2 hours' notice, and Cy isn't there.
fn with_wary_bo() -> State {
  var sample = sample_state()
  sample.requests.remove("3")
  _ = sample.requests.update("2", request => { request.notice_hours = 2 })
  sample
}

test "nobody is moved into or out of a class within their notice period by someone else" {
  var before = with_wary_bo()
  before.classes.put(each("yoga", "spin"), class_with(1, starts: today + 2h))
  expect broken_rule_from(before, "ann", today - 1ms, db => give_anns_place(edit db, "2")) == ""
  expect broken_rule_from(before, "ann", today, db => give_anns_place(edit db, "2"))
    .contains("within their notice period")
  expect broken_rule_from(before, "ann", today, db => db.requests.remove("1")) == ""
}

fn drop_bos_notice(edit db: State) {
  _ = db.requests.update("2", request => { request.notice_hours = 0 })
}

test "only its member changes a request's notice period" {
  expect broken_rule_from(with_wary_bo(), "bo", today, db => drop_bos_notice(edit db)) == ""
  expect broken_rule_from(with_wary_bo(), each("ann", "sam"), today, db => drop_bos_notice(edit db))
    .contains("someone else's action")
}

test "a request that's back in time isn't left waiting for an open place" {
  var before = with_wary_bo()
  before.classes.put("spin", class_with(1, starts: today + 2h))
  before.requests.remove("1")
  rule = "back in time"
  expect broken_rule_from(before, "bo", today, db => drop_bos_notice(edit db)).contains(rule)
  expect broken_rule_from(before, "sam", today, db => db.classes.put("spin", class_with(1)))
    .contains(rule)

  placeless = Request { ..request_by("bo", ["yoga"]), notice_hours: 2 }
  expect broken_rule_from(before, "bo", today, db => db.requests.put("2", placeless)).contains(rule)
}

test "a disabled member is never given a place, until enabling them has to give them one" {
  var before = sample_state()
  before.disable("bo")
  expect broken_rule_from(before, "ann", today, db => give_anns_place(edit db, "3")) == ""
  expect broken_rule_from(before, "ann", today, db => give_anns_place(edit db, "2"))
    .contains("a disabled member")

  for id in ["1", "3"] { before.requests.remove(id) }
  expect broken_rule_from(before, "sam", today, db => db.disabled.remove("bo"))
    .contains("no place is left open")
  expect broken_rule_from(before, "sam", today, db => db.enable("bo", today)) == ""
}

test "nobody is taken off the lists unless their account is disabled" {
  expect broken_rule(each("cy", "sam"), db => db.disable("bo")).contains("along with their account")
}

test "an update is never changed, and only its member marks it as read" {
  expect broken_rule("bo", db => db.updates.remove(("bo", "1"))).contains("never changed")
  expect broken_rule("bo", db => db.last_read.put("bo", "1")) == ""
  expect broken_rule("sam", db => db.last_read.put("bo", "1")).contains("as read")
}

test "today's count of a member's mail is kept, and stops at 50" {
  var before = sample_state()
  key = (Text("bo"), time.date(today))
  (ids, rule) = (List.filled_by(51, i => "{i}"), "today's count")
  before.mailed.put(key, ids[..49])
  expect broken_rule_from(before, "", today, db => db.mailed.put(key, ids[..50])) == ""
  expect broken_rule_from(before, "", today, db => db.mailed.put(key, ids)).contains(rule)
  expect broken_rule_from(before, "", today, db => db.mailed.remove(key)).contains(rule)
  expect broken_rule_from(before, "", today + 24h, db => db.mailed.remove(key)) == ""
}

test "a request's offers are remembered as long as it lasts" {
  var before = sample_state()
  before.offered.put("3", ["yoga"])
  rule = "offers are remembered"
  expect broken_rule_from(before, "cy", today, db => db.offered.put("3", ["yoga", "spin"])) == ""
  expect broken_rule_from(before, "cy", today, db => db.offered.put("3", ["spin"])).contains(rule)
  expect broken_rule_from(before, "cy", today, db => db.offered.remove("3")).contains(rule)
}

test "the log of moves is never changed" {
  expect broken_rule("sam", db => db.chains.remove("1")).contains("the log of moves")
}

test "updates and the log of moves don't pile up" {
  (added, rule) = each((99, ""), (100, "updates and the log of moves don't pile up"))
  expect broken_rule("ann", db => add_updates(edit db, added)) == rule
  expect broken_rule("ann", db => add_chains(edit db, added)) == rule
}

test "only the oldest update or chain can make way for a new one" {
  var full = sample_state()
  add_updates(edit full, 100)
  add_chains(edit full, 100)

  id = each("-0", "-1", "1")
  expect (broken_rule_from(full, "ann", today, db => db.updates.remove(("bo", id))) == "")
    == (id == "-0")
  expect (broken_rule_from(full, "ann", today, db => db.chains.remove(id)) == "") == (id == "-0")
}

test "a cancellation is allowed however many updates and chains were saved before" {
  var before = sample_state(), tx = saved_state.fake_tx("ann", today)
  count = each(98, 99, 100, 300)
  add_updates(edit before, count)
  add_chains(edit before, count)

  var after = copy before
  after.withdraw_request(tx, "1")
  after.report_change(before, edit tx)
  saved_state.run_rules(before, after, edit tx)
  expect tx.broken_rule is none
}

// These ids sort before the sample's, and before any that the store makes.
fn add_updates(edit db: State, count: Int) {
  for i in 0..count {
    db.updates.insert(("bo", "-{i}"), db.updates.get(("bo", "1")) else never)
  }
}

fn add_chains(edit db: State, count: Int) {
  for i in 0..count { db.chains.insert("-{i}", db.chains.get("1") else never) }
}
