// Who may see and do what. Queries and mutations get their rows from these functions, and don't
// test the caller themselves.
part of state

// ## Classes
// Every member may see every class.

// These are in the order that they start, with their ids.
pub fn State.upcoming_classes(self, now: Moment) -> List<(Text, Class)> {
  @classes.all_by(it => it.starts).after(now).to_list()
}

pub fn State.class(self, id: Str) -> Class {
  @classes.get(id) else fail calls.not_found("That class is no longer on the timetable.")
}

pub fn State.upcoming_class(self, id: Str, now: Moment) -> Class {
  class = @class(id)
  if class.starts <= now {
    fail calls.invalid("{class.details.title} has already started.")
  }

  class
}

// ## A member's own rows

// The user's requests, with their ids, from the earliest to the latest.
pub fn State.own_requests(self, user: User) -> List<(Text, Request)> {
  claim every (id, request) in result {
    request.member_id == user.id and identical(@requests.row(id), some(request))
  }

  claim every id: Text {
    if @requests.row(id)?.member_id == user.id {
      any (found, _) in result { found == id }
    }
  }

  claim result.all_distinct(row => row.0)

  @requests.all_with_key(it => it.member, user.id).to_list()
}

pub fn State.own_request(self, user: User, id: Str) -> Request { @request_of(user.id, id) }

// Someone else's request gets the same refusal as one that doesn't exist.
fn State.request_of(self, member_id: Str, id: Str) -> Request {
  claim succeeds == (@requests.row(id)?.member_id == member_id)
  claim if succeeds { identical(@requests.row(id), some(result)) }

  if @requests.get(id) is some(request) and request.member_id == member_id { return request }
  fail calls.not_found("You have no such request. It may have been withdrawn already.")
}

fn State.request_to_change(self, tx: saved_state.Tx, id: Str) -> Request {
  request = @request_of(tx.user_id, id)
  if not @is_open(request, tx.now) {
    fail calls.invalid("That class has started, so it's too late to change this request.")
  }

  request
}

// The user's latest updates, with their ids, and the newest first.
pub fn State.own_updates(self, user: User, limit: Int) -> List<(Text, Update)> {
  claim before private_rows.read_as(owner) { owner == user.id }

  reader = private_rows.read_as(user.id)
  rows = @updates.all().under(user.id).reversed().limit(limit).to_list()
  rows.filter_map((((_, id), stored)) => (copy id, copy try stored.read(reader)))
}

pub fn State.update_to_mail(self, job: jobs.Job<UpdateKey>) -> Update? {
  claim before private_rows.read_as(owner) { owner == job.value.member_id }

  stored = try @updates.get((job.value.member_id, job.value.id))
  stored.read(private_rows.read_as(job.value.member_id))
}

pub fn State.has_read(self, user: User, update_id: Str) -> Bool {
  @last_read.get(user.id) is some(last) and update_id <= last
}

// Marks this update and all the earlier ones.
pub fn State.mark_read(edit self, user: User, update_id: Str) {
  if not @updates.has((user.id, update_id)) { fail calls.not_found("You have no such update.") }
  if not @has_read(user, update_id) { @last_read.put(user.id, update_id) }
}

// ## For staff
// Only the server library can make a `Staff`, and it does so only for an export that staff call.

// The requests that hold a place in a class, with their ids, from the earliest to the latest.
pub fn State.requests_in(self, _: Staff, class_id: Str) -> List<(Text, Request)> {
  claim every id: Text {
    result.map(row => row.0).has(id) == (@place_of(id) == class_id)
  }

  @requests.all_with_key(it => it.place, class_id).to_list()
}

// Those that are waiting for it, in the order of their turns.
pub fn State.requests_waiting_for(
  self,
  _: Staff,
  class_id: Str,
  now: Moment,
) -> List<(Text, Request)> {
  claim result.map(row => row.0) == @queue(class_id, now)

  @requests.get_all(@waiting_list(class_id, now))
}

// Those that are too late for it, from the earliest to the latest.
pub fn State.requests_too_late_for(
  self,
  _: Staff,
  class_id: Str,
  now: Moment,
) -> List<(Text, Request)> {
  claim result.map(row => row.0) == @too_late_list(class_id, now)

  @requests.get_all(@too_late_list(class_id, now))
}

pub fn State.is_member_disabled(self, _: Staff, member_id: Str) -> Bool { @disabled.has(member_id) }

// The owner of the private rows that are only for staff. It's no member's id.
const staff_owner = "staff"

// These come with their ids, and the newest first.
pub fn State.latest_chains(self, _: Staff, limit: Int) -> List<(Text, Chain)> {
  claim before private_rows.read_as(owner) { owner == staff_owner }

  reader = private_rows.read_as(staff_owner)
  rows = @chains.all().reversed().limit(limit).to_list()
  rows.filter_map(((id, stored)) => (copy id, copy try stored.read(reader)))
}
