// The people in a scene, and what staff do to their accounts.
import server/scenarios {
  Checkpoint, Reply, TestClient, anonymous, as_user, becomes_true, checkpoint, last_as_reply,
}
import ../../share/joining { anyone_may_join }
import ../account
import ../people
import ../reset
import ../roles { Role }
import ./inbox { mails_to }

// `Server.FILE.NAME(…)` makes the call that the page would. A client's `send` sends it and returns
// the result, or fails as it would on the page. `post_call` returns the whole reply.
pub fn joined(name: Str, full_name: Str? = none) -> TestClient {
  if not anyone_may_join { return invited(name, full_name: full_name).0 }
  since = checkpoint()
  _ = post_join(name, none, full_name: full_name)
  as_user(name).with_login(post_join(name, mailed_code(name, since), full_name: full_name))
}

pub fn post_join(name: Str, code: Text?, full_name: Str? = none) -> Reply {
  joining = Server.account.join(full_name else name, "{name}@example.com", "a-password", code)
  anonymous().post_call(joining)
}

// Returns the code in the newest mail to them, which starts with that or with a link that ends in
// it.
pub fn mailed_code(name: Str, since: Checkpoint) -> Text {
  recipient = name.lower_ascii()  // A code goes to the address in lower case.
  expect becomes_true(20s, () => not mails_to(recipient, since).is_empty())
  line = copy last_as_reply(mails_to(recipient, since)).body.lines()[0]
  Text(line.cut('#').1 else line)
}

// The settings in `play` add an admin, who is `signed_in("admin")`.
pub fn signed_in(name: Str) -> TestClient {
  signing_in = Server.account.sign_in("{name}@example.com", "a-password")
  as_user(name).with_login(anonymous().post_call(signing_in))
}

// Returns someone whom the admin has invited, and their account's id.
pub fn invited(name: Str, role: Role = :member, full_name: Str? = none) -> (TestClient, Text) {
  (admin, since) = (signed_in("admin"), checkpoint())
  admin.send(Server.people.invite(full_name else name, "{name}@example.com", role))
  anonymous().send(Server.reset.set_password(mailed_code(name, since), "a-password"))
  (signed_in(name), id_of(admin, name))
}

pub fn id_of(staff: TestClient, name: Str) -> Text {
  everyone = staff.send(Server.people.list())
  copy (everyone.first_where(it => it.email == "{name}@example.com") else panic("not listed")).id
}

pub fn disable(staff: TestClient, name: Str) {
  staff.send(Server.people.set_disabled(id_of(staff, name), true))
}

// Returns them signed in again.
pub fn enable(staff: TestClient, name: Str) -> ignorable TestClient {
  staff.send(Server.people.set_disabled(id_of(staff, name), false))
  signed_in(name)
}
