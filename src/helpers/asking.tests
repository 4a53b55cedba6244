// What members do with their requests, and where those stand.
import calls { Seen }
import server/scenarios { TestClient }
import ../../share/label { Label }
import ../../share/notice_period { NoticeHours }
import ../requests { Holding, OwnRequest }
import ./accounts { joined, signed_in }
import ./publishing { details_of, published_weeks }

pub fn ask(member: TestClient, ranking: List<Label>, hours: NoticeHours = 0) -> ignorable Holding {
  member.send(Server.requests.make(Seen.of(ranking), hours))
}

// Has someone join and make a request.
pub fn asker(name: Str, ranking: List<Label>, hours: NoticeHours = 0) -> ignorable TestClient {
  member = joined(name)
  ask(member, ranking, hours: hours)
  member
}

// Has a member take a place in each of this many new classes. The first starts on Monday at noon.
pub fn book_weeks(member: TestClient, weeks: Int) {
  details = details_of("Boxing", day: "2027-03-01", at: "12:00")
  for label in published_weeks(signed_in("admin"), details, weeks) { ask(member, [label]) }
}

pub const too_many = "You can have up to 20 open requests. Withdraw one, or wait until one is over."

// Describes each choice in a member's open requests.
pub fn standings(member: TestClient) -> List<Text> {
  described(member.send(Server.requests.mine()).open)
}

pub fn described(requests: [OwnRequest]) -> List<Text> {
  choices = requests.flat_map(it => copy it.choices)
  choices.map(choice => match choice.standing {
    :held => "{choice.label.title} held"
    :waiting(turn) => "{choice.label.title} {turn.position}/{turn.list_size}"
    :too_late => "{choice.label.title} too late"
    :offered => "{choice.label.title} offered"
    :missed => "{choice.label.title} missed"
    :not_needed => "{choice.label.title} not needed"
  })
}

// What a member sees of their first open request.
pub fn seen_by(member: TestClient) -> Seen<Holding> {
  Seen.of(member.send(Server.requests.mine()).open[0].holding)
}

pub fn cancel(member: TestClient) { member.send(Server.requests.withdraw(seen_by(member))) }

pub fn pick_notice_period(member: TestClient, hours: NoticeHours) {
  member.send(Server.requests.set_notice(seen_by(member).value.request_id, hours))
}

// Sends a call that was built with 12 hours, with something else in their place.
pub fn status_with_hours<T: Owned>(
  member: TestClient,
  call: calls.ExportCall<T>,
  hours: Str,
) -> Int {
  var sent = member.new_call(call)
  expect sent.body.contains(`"notice_hours":12`)
  sent.body = sent.body.replace(`"notice_hours":12`, "\"notice_hours\":{hours}")
  sent.send().status()
}

// The call that a member's page would make now.
pub fn taking(member: TestClient, label: Label) -> calls.ExportCall<()> {
  Server.requests.take_place(seen_by(member), Seen.of(label))
}

pub fn take_late(member: TestClient, label: Label) { member.send(taking(member, label)) }

pub const just_taken = "That place has just been taken."
