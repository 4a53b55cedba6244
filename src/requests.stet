// A member's own requests.
part true_picture

import calls { Seen }
import server/backend { Now, Tx, User }
import ../share/label { Label }
import ../share/notice_period { NoticeHours }
import ./class { Details }
import ./request { Choices, Request }
import ./state { State }

// The first position on a list is 1.
pub data Turn { position: Int, list_size: Int }

pub type Standing =
  | held
  | waiting(Turn)
  | too_late    // It keeps its turn, but isn't moved at such short notice.
  | offered     // It's too late too, but there's a place that its member can take.
  | missed      // No place came in time.
  | not_needed  // The request holds something better.

// The first choice has the rank 1.
pub data Choice { key rank: Int, label: Label, details: Details, standing: Standing }

// What a member goes by when they give something up. They may have been moved since they saw it.
pub data Holding { request_id: Text, place: Label? }

pub data OwnRequest {
  holding: Holding,
  made_at: Moment,
  notice_hours: NoticeHours,
  choices: List<Choice>,
}

// The open ones are in the order of their classes, and the past ones have the latest first.
pub data OwnRequests { open: List<OwnRequest>, past: List<OwnRequest> }

const max_past_shown = 10

export query mine(user: User, db: State, now: Now) -> OwnRequests {
  claim succeeds and every it in result.open {
    is_true_picture(it, db, user.id, now) and db.may_change(user.id, it.holding.request_id, now)
  }

  claim succeeds and every it in result.past {
    is_true_picture(it, db, user.id, now) and not db.may_change(user.id, it.holding.request_id, now)
  }

  // None of their open requests is left out.
  claim succeeds and every id: Text {
    if db.may_change(user.id, id, now) {
      any it in result.open { it.holding.request_id == id }
    }
  }

  all = db.own_requests(user).sorted_by(((_, saved)) => class_time(db, saved))
  open = all.filter(((_, saved)) => db.is_open(saved, now))
  var past = all.filter(((_, saved)) => not db.is_open(saved, now)).reversed()
  past.truncate(max_past_shown)

  OwnRequests {
    open: open.map(((id, saved)) => shown(db, id, saved, now)),
    past: past.map(((id, saved)) => shown(db, id, saved, now)),
  }
}

// When the class that it holds starts, or else its first choice.
fn class_time(db: State, saved: Request) -> Moment {
  db.classes.get(saved.place() else saved.choices[0])?.starts else saved.made_at
}

fn shown(db: State, id: Str, saved: Request, now: Moment) -> OwnRequest {
  proved require identical(db.saved_request(id), some(saved))
  claim result.holding.request_id == id and is_true_picture(result, db, saved.member_id, now)

  var choices = List<Choice>()
  for i, class_id in saved.choices {
    chosen = db.classes.get(class_id) else continue  // Staff can remove one that wasn't needed.
    choices.push(Choice {
      rank: i + 1,
      label: chosen.label(class_id),
      details: chosen.details,
      standing: standing_in(db, id, saved, class_id, now),
    })
  }

  OwnRequest {
    holding: holding_of(db, id, saved),
    made_at: saved.made_at,
    notice_hours: saved.notice_hours,
    choices,
  }
}

fn standing_in(db: State, id: Str, saved: Request, class_id: Str, now: Moment) -> Standing {
  proved require identical(db.saved_request(id), some(saved))
  claim is_true_standing(result, db, id, class_id, now)

  if saved.place() == class_id { return :held }
  if not saved.ranked_higher().has(class_id) { return :not_needed }
  if not db.is_upcoming(class_id, now) { return :missed }
  if db.timing(id, class_id, now) is :too_late {
    return if db.has_spare_place(class_id, now) { :offered } else { :too_late }
  }

  list = db.waiting_list(class_id, now)
  ahead = list.find(id) else return :missed
  proof index_counts_earlier(list, ahead)
  :waiting(Turn { position: ahead + 1, list_size: list.size })
}

fn holding_of(db: State, request_id: Str, saved: Request) -> Holding {
  Holding { request_id, place: db.place_label(saved) }
}

// Takes the classes as the member saw them, so that nobody books one that has since been moved.
export mutation make(
  user: User,
  edit db: State,
  edit tx: Tx,
  ranking: Seen<List<Label>>,
  notice_hours: NoticeHours = 0,
) -> Holding {
  spec ids = ranking.value.map(label => label.id)
  spec is_current = every label in ranking.value {
    (old db).classes.row(label.id)?.label(label.id) == label
  }

  claim state.keeps_promises(old db, db, tx.now)
  claim if user.id == tx.user_id {
    succeeds == (1 <= ids.size <= 3 and is_current and (old db).may_request(user.id, ids, tx.now))
  }

  claim if succeeds {
    db.saved_request(result.request_id) is some(saved)
      and saved.choices == ids
      and saved.notice_hours == notice_hours
      and names_place(result.place, db, saved)
  }

  claim state.gained_no_choices(old db, db)
  claim if succeeds { db.stands_alone(result.request_id) }
  claim if succeeds { db.got_best_with_room(result.request_id, tx.now) }

  choices = Choices.of(ranking.value.map(label => copy label.id))
    else fail calls.invalid("Choose one, two or three classes.")
  ranking.check_unchanged(
    choices.map(id => db.upcoming_class(id, tx.now).label(id)),
    message: "One of those classes has just changed. Check its time, and send your request again.",
  )

  id = db.make_request(edit tx, choices, notice_hours)
  holding_of(db, id, db.own_request(user, id))
}

export mutation withdraw(user: User, edit db: State, edit tx: Tx, seen: Seen<Holding>) {
  spec id = seen.value.request_id
  claim state.keeps_promises(old db, db, tx.now)
  claim if user.id == tx.user_id and is_up_to_date(seen.value, old db) {
    succeeds == (old db).may_change(user.id, id, tx.now)
  }

  claim if succeeds {
    is_up_to_date(seen.value, old db)
      and db.saved_request(id) is none
      and state.others_only_moved_up(old db, db, id)
  }

  claim if succeeds { (old db).may_change(tx.user_id, id, tx.now) }

  check_still_holding(db, user, seen)
  db.withdraw_request(tx, seen.value.request_id)
}

export mutation drop_choice(
  user: User,
  edit db: State,
  edit tx: Tx,
  seen: Seen<Holding>,
  class_id: Text,
) {
  spec id = seen.value.request_id
  claim state.keeps_promises_to_others(old db, db, id, tx.now)
  claim if user.id == tx.user_id and is_up_to_date(seen.value, old db) {
    succeeds == (old db).may_drop(user.id, id, class_id, tx.now)
  }

  claim if succeeds {
    is_up_to_date(seen.value, old db)
      and db.place_of(id) != class_id
      and not db.has_turn(id, class_id, tx.now)
      and state.others_only_moved_up(old db, db, id)
  }

  claim if succeeds and (old db).saved_request(id) is some(saved) {
    state.stayed_or_moved_up(saved.without(class_id), db.saved_request(id))
  }

  claim state.got_no_short_notice_place(old db, db, id, tx.now)

  check_still_holding(db, user, seen)
  db.drop_choice(tx, seen.value.request_id, class_id)
}

// Sets the notice period. Its name is its route, so that stays short.
export mutation set_notice(
  _: User,
  edit db: State,
  edit tx: Tx,
  id: Text,
  notice_hours: NoticeHours,
) {
  claim state.keeps_promises(old db, db, tx.now)
  claim succeeds == (old db).may_change(tx.user_id, id, tx.now)
  claim if succeeds and (old db).saved_request(id) is some(saved) {
    state.stayed_or_moved_up(Request { ..saved, notice_hours }, db.saved_request(id))
  }

  claim state.others_only_moved_up(old db, db, id)

  db.set_notice_period(tx, id, notice_hours)
}

// Takes both classes as the member saw them, since they give up one for the other.
export mutation take_place(
  user: User,
  edit db: State,
  edit tx: Tx,
  seen: Seen<Holding>,
  wanted: Seen<Label>,
) {
  spec id = seen.value.request_id
  spec is_current = is_up_to_date(seen.value, old db)
    and (old db).classes.row(wanted.value.id)?.label(wanted.value.id) == wanted.value
  claim state.keeps_promises_to_others(old db, db, id, tx.now)
  claim if user.id == tx.user_id {
    succeeds
      == (is_current
        and (old db).may_change(user.id, id, tx.now)
        and (old db).can_take(id, wanted.value.id, tx.now))
  }

  claim if succeeds {
    state.took_or_bettered(old db, db, id, wanted.value.id, tx.now)
  }

  claim state.only_moved_up(old db, db)

  check_still_holding(db, user, seen)
  class_id = wanted.value.id
  wanted.check_unchanged(
    db.class(class_id).label(class_id),
    message: "That class has just changed. Check its time before you take the place.",
  )

  db.take_place(tx, seen.value.request_id, class_id)
}

fn check_still_holding(db: State, user: User, seen: Seen<Holding>) {
  id = seen.value.request_id
  seen.check_unchanged(
    holding_of(db, id, db.own_request(user, id)),
    message: "Your place has just changed. Check it before you give anything up.",
  )
}
