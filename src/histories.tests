// Plays generated histories on the real server and on the plain studio. They have to accept the
// same calls, and after each one, everyone has to be shown the same things.
import calls { Edit, LateEdit, Seen }
import sim
import server/scenarios { TestClient, kill, move_clock, start }
import ../share/label { Label }
import ../share/notice_period { NoticeHours }
import ./class { Details }
import ./classes
import ./helpers/accounts { disable, enable, joined, signed_in }
import ./helpers/asking { ask }
import ./helpers/publishing { details_of, published }
import ./main { play }
import ./plain_studio { PlainClass, PlainRequest, Studio }
import ./requests { Holding, Standing, Turn }
import ./rosters
import ./timetable
import ./updates

with scenarios

type Member = ann | bo | cy | di | ed | flo

// A step is drawn in proportion to its weight, so that classes fill up and lists form.
table Step     | weight: Int {
  ask          | 20
  withdraw     | 5
  drop_choice  | 8
  set_notice   | 4
  take_place   | 6
  edit_class   | 4
  edit_weeks   | 5
  remove_class | 1
  publish      | 2
  repeat_class | 1
  disable      | 3
  enable       | 4
  next_day     | 2
  some_hours   | 4
  restart      | 1
}

// The two sides. `class_ids` has the server's id for each of the studio's classes.
data History {
  studio: Studio = Studio {},
  class_ids: List<Text> = [],
  staff: TestClient,
  members: List<TestClient>,
  offers_seen: Map<Text, (Text, Text)> = Map(),  // the member and the headline, by the update's id
}

test "after any history, everyone sees what the plain studio shows" (_run: Int) {
  set_time_limit(5m)
  play(() => {
    var history = History {
      staff: signed_in("admin"),
      members: Member.all.map(it => joined(it.name)),
    }

    for _ in 0..4 { history.publish() }
    history.repeat_class()
    steps = Step.all.flat_map(step => List.filled(step.weight, step))
    for _ in 0..85 {
      history.take_step(sim.one_of(steps))
      history.studio.settle()
      history.compare()
      history.compare_offers()
    }
  })
}

// ## Steps

fn History.take_step(edit self, step: Step) {
  match step {
    :ask => @make_request()
    :withdraw => @withdraw()
    :drop_choice => @drop_choice()
    :set_notice => @set_notice()
    :take_place => @take_place()
    :edit_class => @edit_class()
    :edit_weeks => @edit_weeks()
    :remove_class => @remove_class()
    :publish => @publish()
    :repeat_class => @repeat_class()
    :disable => @disable_someone()
    :enable => @enable_someone()
    :next_day => @pass_hours(24)
    :some_hours => @pass_hours(sim.one_of([1, 2, 7, 8]))
    :restart => {
      kill()
      start([])
    }
  }
}

fn History.pass_hours(edit self, hours: Int) {
  move_clock(1h * hours)
  @studio.hour += hours
}

// If the store has to stop a call, with a 409 or a 500, that isn't a refusal, and fails the test.
fn is_accepted(send: fn() fails calls.CallError) -> Bool {
  send() catch e {
    expect e.kind is :invalid | :not_found and e.status != 409
    return false
  }

  true
}

fn History.make_request(edit self) {
  member = sim.one_of(Member.all)
  if @is_disabled(member) { return }

  var choices = List<Int>(), id = ""
  for _ in 0..sim.one_of([1, 2, 3, 3, 3, 3]) {
    class = index_below(@class_ids.size, it => @studio.may_ask(member.name, choices + [it]))
    if choices.is_empty() or is_rare() or @studio.may_ask(member.name, choices + [class]) {
      choices.push(class)
    }
  }

  is_allowed = @studio.may_ask(member.name, choices)
  (ranking, notice) = (choices.map(class => @label(class)), any_notice())
  expect is_accepted(() => {
    id = ask(@members[Int(member)], ranking, hours: notice).request_id
  }) == is_allowed

  if is_allowed {
    place = choices.first_where(class => @studio.has_room(class))
    @studio.requests.push(PlainRequest { id, member: member.name, choices, notice, place })
  }
}

fn History.withdraw(edit self) {
  (index, request, caller) = @any_request(it => @studio.is_open(it)) else return
  is_allowed = @studio.may_withdraw(caller.name, request)
  call = Server.requests.withdraw(Seen.of(@holding(request)))
  expect is_accepted(() => @members[Int(caller)].send(call)) == is_allowed
  if is_allowed { @studio.requests.remove(index) }
}

fn History.drop_choice(edit self) {
  (index, request, caller) = @any_request(it => @studio.is_open(it)) else return
  class = if is_rare() { @any_class() } else { sim.one_of(request.choices) }
  is_allowed = @studio.may_drop(caller.name, request, class)
  call = Server.requests.drop_choice(Seen.of(@holding(request)), @class_ids[class])
  expect is_accepted(() => @members[Int(caller)].send(call)) == is_allowed
  if is_allowed { @studio.drop_choice(index, class) }
}

fn History.set_notice(edit self) {
  (index, request, caller) =
    @any_request(it => it.choices.any(class => @studio.too_late(class).has(it))) else return
  (is_allowed, notice) = (@studio.may_withdraw(caller.name, request), any_notice())
  call = Server.requests.set_notice(request.id, notice)
  expect is_accepted(() => @members[Int(caller)].send(call)) == is_allowed
  if is_allowed { @studio.requests[index].notice = notice }
}

fn History.take_place(edit self) {
  (index, request, caller) =
    @any_request(it => it.choices.any(class => @studio.can_take(it, class))) else return
  class = request.choices[
    index_below(request.choices.size, i => @studio.can_take(request, request.choices[i]))
  ]
  is_allowed = request.member == caller.name and @studio.can_take(request, class)
  call = Server.requests.take_place(Seen.of(@holding(request)), Seen.of(@label(class)))
  expect is_accepted(() => @members[Int(caller)].send(call)) == is_allowed
  if is_allowed { @studio.requests[index].place = class }
}

// This may shrink it, add places, or move it to an earlier or a later day.
fn History.edit_class(edit self) {
  class = @any_class()
  was = copy @studio.classes[class]
  edited = PlainClass { name: was.name, day: @any_day(), places: sim.one_of([1, 1, 2, 3]) }
  is_allowed = @studio.is_upcoming(class) and @studio.roster(class).size <= edited.places
  call = Server.classes.update(@class_ids[class], Edit.of(details(was), details(edited)))
  expect is_accepted(() => { _ = @staff.send(call) }) == is_allowed
  if is_allowed { @studio.classes[class] = edited }
}

// This may resize a class and its later weeks, move them to another hour, or do both or neither.
fn History.edit_weeks(edit self) {
  class = index_below(
    @class_ids.size,
    it => @studio.is_upcoming(it) and not @studio.later_weeks(it).is_empty(),
  )
  was = copy @studio.classes[class]
  (hour, places) = (sim.one_of([was.hour, was.hour, 10, 18, 23]), sim.one_of([1, 1, 2, 3]))
  change = LateEdit { was: details(was), now: details(PlainClass { ..was, hour, places }) }
  call = Server.classes.update_weeks(@class_ids[class], change)
  expected = @studio.with_weeks_edited(class, hour, places)
  var count = 0
  expect is_accepted(() => { count = @staff.send(call) }) == (expected is not none)

  edited = expected else return
  expect count
    == List.filled_by(@class_ids.size, i => i).count(i => edited.classes[i] != @studio.classes[i])
  @studio = edited
}

fn History.remove_class(edit self) {
  class = @any_class()
  is_allowed = @studio.is_upcoming(class) and @studio.roster(class).is_empty()
  expect is_accepted(() => @staff.send(Server.classes.remove(Seen.of(@label(class))))) == is_allowed
  if is_allowed { @studio.classes[class].is_removed = true }
}

fn History.publish(edit self) {
  @add_class(PlainClass { name: "Class {@class_ids.size}", day: @any_day(), places: 1 })
}

// Publishes another class with the same name and hour, which is usually a later week.
fn History.repeat_class(edit self) {
  first = copy @studio.classes[@any_class()]
  day = max(first.day, @studio.first_day()) + sim.one_of([7, 7, 7, 14, 8])
  @add_class(PlainClass { name: first.name, day, hour: first.hour, places: 1 })
}

fn History.add_class(edit self, added: PlainClass) {
  @class_ids.push(published(@staff, details(added)).id)
  @studio.classes.push(added)
}

fn History.disable_someone(edit self) {
  member = sim.one_of(Member.all)
  disable(@staff, member.name)
  @studio.disabled.push(member.name)
}

fn History.enable_someone(edit self) {
  member = Member.all[index_below(Member.all.size, i => @is_disabled(Member.all[i]))]
  @members[Int(member)] = enable(@staff, member.name)
  @studio.disabled.retain(name => name != member.name)
}

// They're signed out, so they make no calls.
fn History.is_disabled(self, member: Member) -> Bool { @studio.disabled.has(member.name) }

// ## What a step is about
// These mostly choose something that's allowed.

fn is_rare() -> Bool { Sim.below(12) == 5 }

fn index_below(count: Int, is_likely: fn(Int) -> Bool) -> Int {
  likely = List.filled_by(count, i => i).filter(is_likely)
  if likely.is_empty() or is_rare() { Sim.below(count) } else { sim.one_of(likely) }
}

fn any_notice() -> NoticeHours { NoticeHours.of(sim.one_of([0, 0, 2, 12, 24, 24])) else never }

fn History.any_day(self) -> Int { @studio.first_day() + sim.one_of([0, 0, 0, 1, 1, 2, 3, 4]) }

fn History.any_class(self) -> Int { index_below(@class_ids.size, it => @studio.is_upcoming(it)) }

// Returns a request's index, the request, and who will try to change it.
fn History.any_request(self, is_likely: fn(PlainRequest) -> Bool) -> (Int, PlainRequest, Member)? {
  if @studio.requests.is_empty() { return none }
  index = index_below(@studio.requests.size, i => is_likely(@studio.requests[i]))
  request = @studio.requests[index]
  caller = if is_rare() { sim.one_of(Member.all) } else { try Member.from_name(request.member) }
  if @is_disabled(caller) { return none }
  (index, request, caller)
}

// ## What everyone is shown

fn History.compare(self) {
  for member in Member.all.filter(it => not @is_disabled(it)) { @compare_requests(member) }
  for class in 0..@class_ids.size {
    if not @studio.classes[class].is_removed { @compare_roster(class) }
  }

  timetable = @staff.send(Server.timetable.upcoming())
  for class, id in @class_ids {
    listing = timetable.first_where(it => it.label.id == id)
    totals = (@studio.roster(class).size, @studio.line(class).size)
    expect (listing is not none) == @studio.is_upcoming(class)
    if listing is some(it) { expect (it.taken, it.waiting) == totals }
  }
}

fn History.compare_requests(self, member: Member) {
  mine = @members[Int(member)].send(Server.requests.mine())
  theirs = @studio.requests.filter(it => it.member == member.name)
  expect mine.open.size + mine.past.size == theirs.size
  for request in theirs {
    listed = if @studio.is_open(request) { mine.open } else { mine.past }
    shown = listed.first_where(it => it.holding == @holding(request))
    kept = request.choices.filter(class => not @studio.classes[class].is_removed)
    expect shown?.notice_hours == NoticeHours.of(request.notice)
    expect shown?.choices.map(it => (copy it.label, it.standing))
      == kept.map(class => (@label(class), @standing(request, class)))
  }
}

fn History.compare_roster(self, class: Int) {
  roster = @staff.send(Server.rosters.of_class(@class_ids[class]))
  expect roster.listing.details == details(@studio.classes[class])
  expect roster.later_weeks == @studio.later_weeks(class).size
  expect roster.placed.map(it => (copy it.name, copy it.place))
    == @studio.roster(class).map(it => (copy it.member, @holding(it).place))
  expect roster.waiting.map(it => (copy it.name, copy it.place))
    == @studio.line(class).map(it => (copy it.member, @holding(it).place))
  expect roster.too_late.map(it => copy it.request_id)
    == @studio.too_late(class).map(it => copy it.id)
  expect (roster.listing.taken, roster.listing.waiting) == (roster.placed.size, roster.waiting.size)
}

// Only the latest updates are listed, so this collects them as they come.
fn History.compare_offers(edit self) {
  for member in Member.all.filter(it => not @is_disabled(it)) {
    for update in @members[Int(member)].send(Server.updates.mine()) {
      if update.kind is :open_place { @offers_seen[update.id] = (member.name, update.headline) }
    }
  }

  due = @studio.offers.map(
    ((member, class)) => (copy member, "A place is open in {@studio.classes[class].name}")
  )
  expect @offers_seen.values().sorted() == due.sorted()
}

fn History.standing(self, request: PlainRequest, class: Int) -> Standing {
  if request.place == class { return :held }
  if @studio.can_take(request, class) { return :offered }
  if @studio.too_late(class).has(request) { return :too_late }
  line = @studio.line(class)
  if line.find(request) is some(ahead) {
    return :waiting(Turn { position: ahead + 1, list_size: line.size })
  }

  if request.ranks_above_place(class) { :missed } else { :not_needed }
}

fn History.holding(self, request: PlainRequest) -> Holding {
  Holding { request_id: request.id, place: request.place.map(class => @label(class)) }
}

fn History.label(self, class: Int) -> Label {
  shown = details(@studio.classes[class])
  Label { id: @class_ids[class], title: shown.title, day: shown.day, time: shown.time }
}

fn details(plain: PlainClass) -> Details {
  first = details_of(plain.name, places: plain.places, day: "2027-03-01", at: "{plain.hour}:00")
  Details { ..first, day: first.day.plus_days(plain.day) else never }
}
