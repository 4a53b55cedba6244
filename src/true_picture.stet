// What a member has to be shown of a request. Like fairness.stet, this is only for claims.
part of requests

// It's their own request, with its place, and every choice whose class is still on the timetable.
spec fn is_true_picture(picture: OwnRequest, db: State, member_id: Text, now: Moment) -> Bool {
  id = picture.holding.request_id
  saved = db.saved_request(id) else return false
  saved.member_id == member_id
    and picture.notice_hours == saved.notice_hours
    and names_place(picture.holding.place, db, saved)
    and (every choice in picture.choices {
      saved.choices.get(choice.rank - 1) == choice.label.id
        and is_true_label(choice.label, db)
        and db.classes.row(choice.label.id)?.details == choice.details
        and is_true_standing(choice.standing, db, id, choice.label.id, now)
    })
    and every class_id in saved.choices {
      db.classes.row(class_id) is none
        or any choice in picture.choices { choice.label.id == class_id }
    }
}

spec fn names_place(label: Label?, db: State, saved: Request) -> Bool {
  if saved.place() is some(held) and db.classes.row(held) is not none {
    label is some(named) and named.id == held and is_true_label(named, db)
  } else {
    label is none
  }
}

spec fn is_true_label(label: Label, db: State) -> Bool {
  details = db.classes.row(label.id)?.details else return false
  label.title == details.title and label.day == details.day and label.time == details.time
}

spec fn is_true_standing(
  standing: Standing,
  db: State,
  id: Text,
  class_id: Text,
  now: Moment,
) -> Bool {
  saved = db.saved_request(id) else return false
  is_waiting = db.is_still_to_come(class_id, now) and db.waits_for(id, class_id, now)
  match standing {
    :held => saved.place() == class_id
    :waiting(turn) => is_waiting
      and turn.position == 1 + db.queue(class_id, now).count(other => other < id)
      and turn.list_size == db.queue(class_id, now).size
    :too_late => db.is_too_late(id, class_id, now) and not db.can_take(id, class_id, now)
    :offered => db.can_take(id, class_id, now)
    :missed => saved.ranked_higher().has(class_id)
      and not is_waiting
      and not db.is_too_late(id, class_id, now)
    :not_needed => saved.place() != class_id and not saved.ranked_higher().has(class_id)
  }
}

// It shows the class that the request is in now, with that class's name and time.
spec fn is_up_to_date(holding: Holding, db: State) -> Bool {
  held = db.place_of(holding.request_id) else return holding.place is none
  holding.place == db.classes.row(held)?.label(held)
}

proof fn index_counts_earlier(ids: [Text], index: Int) {
  require 0 <= index < ids.size
  require every i in 0..ids.size {
    every j in i + 1..ids.size { ids[i] < ids[j] }
  }

  claim ids.count(other => other < ids[index]) == index

  prove ids[..index].count(other => other < ids[index]) == index
  prove ids[index..].count(other => other < ids[index]) == 0

  count_join(ids[..index], ids[index..], other => other < ids[index])
}
