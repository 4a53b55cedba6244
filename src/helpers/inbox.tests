// What a member has been told, on the page and by mail.
import server/scenarios { Checkpoint, OutgoingCall, StoredRow, TestClient, stored_rows }
import ../updates

// The newest is first, as on the page.
pub fn told(member: TestClient) -> List<Text> {
  member.send(Server.updates.mine()).map(it => copy it.text)
}

pub fn headlines(member: TestClient) -> List<Text> {
  member.send(Server.updates.mine()).map(it => copy it.headline)
}

// Everyone's, by the name that their table is saved under.
pub fn stored_updates() -> List<StoredRow> { stored_rows("notices") }

// Those that have reached the relay, in the order that they did.
pub fn mails_to(name: Str, since: Checkpoint) -> List<OutgoingCall> {
  since.outgoing_calls("MAIL {name}@example.com")
}

pub fn subjects_to(name: Str, since: Checkpoint) -> List<Text> {
  mails_to(name, since).map(it => it.header("subject"))
}

pub fn first_lines_to(name: Str, since: Checkpoint) -> List<Text> {
  mails_to(name, since).map(it => Text(it.body.lines()[0]))
}
