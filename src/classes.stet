// What staff do to classes.
import calls
import text_search
import tzdata
import server/backend { Staff, Tx }
import ./class { Details }
import ./state { State }

pub type Weeks = Int where 1 <= it <= 26, "Enter from 1 to 26 weeks."

// Publishes one class a week, at the same time by the studio's clock, and returns their ids.
export mutation publish(
  _: Staff,
  edit db: State,
  edit tx: Tx,
  details: Details,
  weeks: Weeks,
) -> List<Text> {
  var series = List<class.Class>()
  for week in 0..weeks {
    day = details.day.plus_days(7 * week)
      else fail calls.invalid("That's too far ahead.", field: "day")
    series.push(class.scheduled(Details { ..details, day }, tx.now))
  }

  db.add_classes(edit tx, series)
}

export query zones_like(_: Staff, typed: Text) -> List<Text> {
  var found = tzdata.names().filter(name => text_search.contains(name, typed.replace(" ", "_")))
  found.truncate(8)
  found
}
