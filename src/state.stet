// What the server saves. Rows are held in memory, and each change is synced to a log on disk before
// the reply is sent.
part access, disabling, fairness, mail_limit, mail_queue, news, requesting, rules, waiting_lists

import calls
import json { Json }
import time
import server/backend { Staff, User }
import server/jobs
import server/members
import server/private_rows { Private }
import server/saved_state
import server/store
import ../share/notice_period { NoticeHours }
import ./class { Class, Details, Label, WeeklyTime, is_short_notice, is_within_a_year }
import ./update { Update }
import ./request { Choices, Request }
import ./roles { Role }

// A form shows the message that follows each `where`.
pub type UserName = Text
  where not it.is_blank() and it.char_count() <= 100, "Enter a name of up to 100 characters."

pub data ClassIndexes { starts: store.Index<Moment>, weekly_time: store.Index<WeeklyTime> }

pub ClassIndexes is store.Indexes<Text, Class> {
  fn add_keys(edit self, _id: Text, class: Class) {
    @starts.add(class.starts)
    @weekly_time.add(class.details.weekly_time())
  }
}

pub data RequestIndexes {
  member: store.Index<Text>,
  place: store.Index<Text>,
  awaited: store.Index<Text>,
  member_and_place: store.Index<(Text, Text)>,
}

pub RequestIndexes is store.Indexes<Text, Request> {
  fn add_keys(edit self, _id: Text, request: Request) {
    claim every id: Text {
      @member.has(id) == ((old @member).has(id) or request.member_id == id)
    }

    claim every id: Text {
      @place.has(id) == ((old @place).has(id) or request.place() == id)
    }

    claim every id: Text {
      @awaited.has(id) == ((old @awaited).has(id) or request.prefers(id))
    }

    @member.add(request.member_id)
    for class_id in request.awaited() { @awaited.add(class_id) }
    if request.place() is some(class_id) {
      @place.add(class_id)

      // This has the store refuse any change that gives a member two places in one class.
      @member_and_place.add_unique((request.member_id, class_id))
    }
  }
}

pub type State {
  // By user id. Show these to others, and not email addresses.
  pub names: store.Table<Text, UserName> = store.Table(),
  pub classes: store.Table<Text, Class, store.InMemory, ClassIndexes> = store.Table(),

  // A later request has a greater id. Only this module can reach the table. `Private` rows would
  // hide less, since any query could use the indexes and the owners to see who is in a class.
  requests: store.Table<Text, Request, store.InMemory, RequestIndexes> = store.Table(),

  // The ids of the disabled members. Their accounts say so too, but a query of the State can't read
  // those.
  disabled: store.Table<Text, ()> = store.Table(),

  updates: store.Table<(Text, Text), Private<Update>> = store.Table(),  // by member and id
  last_read: store.Table<Text, Text> = store.Table(),                   // an update's id, by member
  chains: store.Table<Text, Private<Chain>> = store.Table(),

  // The classes that each request has been told it can take a place in, by the request's id.
  offered: store.Table<Text, List<Text>> = store.Table(),

  // The ids of the updates that have been mailed, or may have been, by member and UTC date.
  mailed: store.Table<(Text, time.Date), List<Text>> = store.Table(),
}

// The table keeps the name that it was first saved under.
pub State is store.Tables { updates as "notices" }

pub const database = saved_state.Database<State>.new()

// Users sign in with an email address that they've shown is theirs. Their session is in a cookie.
pub const store_options: saved_state.Options = saved_state.Options {
  members: members.Options {
    token_transport: :cookie,
    names: :confirmed_emails,
    // So that an admin who leaves can be removed by another.
    top_role: Role.admin.rank(),
  },
}

pub fn State.is_upcoming(self, class_id: Str, now: Moment) -> Bool {
  @classes.get(class_id) is some(class) and now < class.starts
}

pub fn State.label(self, class_id: Str) -> Label? { @classes.get(class_id)?.label(class_id) }

pub fn State.place_label(self, request: Request) -> Label? { @label(try request.place()) }

// The ids of the later weeks of a class that has these details, in the order they were published.
pub fn State.later_weeks(self, details: Details) -> List<Text> {
  claim every id: Text { result.has(id) == @is_later_week(id, details) }
  claim result.all_distinct(id => id) and identical(result, @all_later_weeks(details))

  weeks = @classes.all_with_key(it => it.weekly_time, details.weekly_time()).keys()
  prove weeks.all_distinct(id => id)
  prove every id: Text {
    weeks.has(id) == (@classes.row(id)?.details.weekly_time() == details.weekly_time())
  }

  later =
    weeks.filter(id => @classes.get(id) is some(week) and details.day < week.details.day).sorted()
  prove later.all_distinct(id => id)
  prove every id: Text { later.has(id) == @is_later_week(id, details) }
  prove every id: Text {
    @all_later_weeks(details).has(id) == @is_later_week(id, details)
  }

  proof same_members_sorted(later, @all_later_weeks(details), (a, b) => a < b)
  later
}

// The first date, from this class's own on, that has two or more classes at its weekly time.
pub fn State.first_shared_date(self, details: Details) -> time.Date? {
  claim if result is some(day) {
    any id: Text {
      @is_week_from(id, details) and @has_twin(id) and @classes.row(id)?.details.day == day
    }
  }

  claim every id: Text {
    if @is_week_from(id, details) and @has_twin(id) and @classes.row(id) is some(class) {
      result is some(day) and day <= class.details.day
    }
  }

  weeks = @classes.all_with_key(it => it.weekly_time, details.weekly_time()).keys()
  prove every id: Text {
    weeks.has(id) == (@classes.row(id)?.details.weekly_time() == details.weekly_time())
  }

  shared = weeks.filter(id => {
    @day_of(id) is some(day)
      and details.day <= day
      and weeks.any(other => other != id and @day_of(other) == day)
  })

  prove every id: Text {
    shared.has(id) == (@is_week_from(id, details) and @has_twin(id))
  }

  shared.filter_map(id => @day_of(id)).min()
}

fn State.day_of(self, class_id: Str) -> time.Date? { @classes.get(class_id)?.details.day }

// Returns their ids.
pub fn State.add_classes(edit self, edit tx: saved_state.Tx, added: [Class]) -> List<Text> {
  proved require every class in added {
    tx.now < class.starts and is_within_a_year(class.details, tx.now)
  }

  claim identical(@requests, old @requests) and only_added_empty_classes(old self, self, tx.now)
  claim wastes_no_new_place(old self, self, tx.now)

  var ids = List<Text>()
  for class in added {
    invariant only_added_empty_classes(old self, self, tx.now)

    // A proof doesn't know that no request can name an id that has only just been made.
    id = tx.new_id()
    @classes.insert(id, class)
    if @places_taken(id) > 0 or not @waiting_list(id, tx.now).is_empty() {
      panic("a new id is in use")
    }

    ids.push(id)
  }

  ids
}
