// What the server saves. Rows are held in memory, and each change is synced to a log on disk before
// the reply is sent.
part access
part disabling
part fair_changes
part fairness
part mail_limit
part mail_queue
part move_log
part offers
part older_data
part promises
part reporting
part requesting
part rules
part scheduling
part telling
part waiting_lists

import calls
import json { Json }
import time
import server/backend { Staff, User }
import server/jobs
import server/members
import server/private_rows { Private }
import server/saved_state
import server/store
import ../share/label { Label }
import ../share/notice_period { NoticeHours }
import ./class { Class, Details, WeeklyTime, is_short_notice, is_within_a_year }
import ./request { Choices, Request }
import ./roles { Role }
import ./update { Update }

// A form shows the message that follows each `where`.
pub type UserName = Text
  where not it.is_blank() and it.char_count() <= 100, "Enter a name of up to 100 characters."

pub data ClassIndexes { starts: store.Index<Moment>, weekly_time: store.Index<WeeklyTime> }

pub ClassIndexes is store.Indexes<Text, Class> {
  fn add_keys(edit self, _id: Text, class: Class) {
    @starts.add(class.starts)
    @weekly_time.add(class.details.weekly_time())
  }
}

pub data RequestIndexes {
  member: store.Index<Text>,
  place: store.Index<Text>,
  awaited: store.Index<Text>,
  member_and_place: store.Index<(Text, Text)>,
}

pub RequestIndexes is store.Indexes<Text, Request> {
  fn add_keys(edit self, _id: Text, request: Request) {
    claim every id: Text {
      @member.has(id) == ((old @member).has(id) or request.member_id == id)
    }

    claim every id: Text {
      @place.has(id) == ((old @place).has(id) or request.place() == id)
    }

    claim every id: Text {
      @awaited.has(id) == ((old @awaited).has(id) or request.prefers(id))
    }

    @member.add(request.member_id)
    for class_id in request.awaited() { @awaited.add(class_id) }
    if request.place() is some(class_id) {
      @place.add(class_id)

      // This has the store refuse any change that gives a member two places in one class.
      @member_and_place.add_unique((request.member_id, class_id))
    }
  }
}

pub type State {
  // By user id. Show these to others, and not email addresses.
  pub names: store.Table<Text, UserName> = store.Table(),
  pub classes: store.Table<Text, Class, store.InMemory, ClassIndexes> = store.Table(),

  // A later request has a greater id. Only this module can reach the table. `Private` rows would
  // hide less, since any query could use the indexes and the owners to see who is in a class.
  requests: store.Table<Text, Request, store.InMemory, RequestIndexes> = store.Table(),

  // The ids of the disabled members. Their accounts say so too, but a query of the State can't read
  // those.
  disabled: store.Table<Text, ()> = store.Table(),

  updates: store.Table<(Text, Text), Private<Update>> = store.Table(),  // by member and id
  last_read: store.Table<Text, Text> = store.Table(),                   // an update's id, by member
  chains: store.Table<Text, Private<Chain>> = store.Table(),

  // The classes that each request has been told it can take a place in, by the request's id.
  offered: store.Table<Text, List<Text>> = store.Table(),

  // The ids of the updates that have been mailed, or may have been, by member and UTC date.
  mailed: store.Table<(Text, time.Date), List<Text>> = store.Table(),
}

// The table keeps the name that it was first saved under.
pub State is store.Tables { updates as "notices" }

pub const database = saved_state.Database<State>.new()

// Users sign in with an email address that they've shown is theirs. Their session is in a cookie.
pub const store_options: saved_state.Options = saved_state.Options {
  members: members.Options {
    token_transport: :cookie,
    names: :confirmed_emails,
    // So that an admin who leaves can be removed by another.
    top_role: Role.admin.rank(),
  },
}

pub fn State.is_upcoming(self, class_id: Str, now: Moment) -> Bool {
  @classes.get(class_id) is some(class) and now < class.starts
}

pub fn State.label(self, class_id: Str) -> Label? { @classes.get(class_id)?.label(class_id) }

pub fn State.place_label(self, request: Request) -> Label? { @label(try request.place()) }
