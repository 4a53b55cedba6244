// How a class is put on the timetable, and changed there.
part of state

// Returns their ids.
pub fn State.add_classes(edit self, edit tx: saved_state.Tx, added: [Class]) -> List<Text> {
  proved require every class in added {
    tx.now < class.starts and is_within_a_year(class.details, tx.now)
  }

  claim keeps_promises(old self, self, tx.now)
  claim identical(@requests, old @requests) and only_added_empty_classes(old self, self, tx.now)

  var ids = List<Text>()
  for class in added {
    invariant only_added_empty_classes(old self, self, tx.now)

    // A proof doesn't know that no request can name an id that has only just been made.
    id = tx.new_id()
    @classes.insert(id, class)
    if @places_taken(id) > 0 or not @waiting_list(id, tx.now).is_empty() {
      panic("a new id is in use")
    }

    ids.push(id)
  }

  ids
}

// Replaces a class's `saved` details. It moves nobody, so the caller has to fill the places after.
// If the edit is one of several weeks', a refusal has to say which date it's about.
pub fn State.edit_class(
  edit self,
  id: Str,
  saved: Details,
  edited: Details,
  now: Moment,
  is_one_of_several: Bool = false,
) {
  taken = @places_taken(id)
  if edited.places < taken {
    on_date = if is_one_of_several { " on {saved.day}" } else { "" }
    fail calls.invalid(
      "{taken} places are taken{on_date}, and nobody can be made to give one up.",
      field: "places",
    )
  }

  @classes.put(id, class.scheduled(edited, now, saved_day: saved.day))
}
