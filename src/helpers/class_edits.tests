// Staff's edits of a class, with the box for its later weeks ticked or not.
import calls { Edit, LateEdit }
import server/scenarios { TestClient }
import ../../share/label { Label }
import ../class { Details }
import ../classes
import ../rosters
import ../timetable
import ./clocks { time_at }

pub fn change(staff: TestClient, label: Label, make_edit: fn(edit Details)) {
  listing =
    staff.send(Server.timetable.upcoming()).first_where(it => it.label.id == label.id) else never
  var edited = copy listing.details
  make_edit(edit edited)
  _ = staff.send(Server.classes.update(label.id, Edit.of(listing.details, edited)))
}

// The call that the class's form would make now, with the box ticked.
pub fn changing_weeks(
  staff: TestClient,
  label: Label,
  make_edit: fn(edit Details),
) -> calls.ExportCall<Int> {
  was = staff.send(Server.rosters.of_class(label.id)).listing.details
  var now = copy was
  make_edit(edit now)
  Server.classes.update_weeks(label.id, LateEdit { was, now })
}

// Returns how many classes changed.
pub fn change_weeks(staff: TestClient, label: Label, make_edit: fn(edit Details)) -> ignorable Int {
  staff.send(changing_weeks(staff, label, make_edit))
}

pub type Detail = title | instructor | room | time | zone | minutes | places | note

pub fn alter(edit details: Details, detail: Detail) {
  match detail {
    :title => details.title = "Flow"
    :instructor => details.instructor = ""
    :room => details.room = "Roof"
    :time => details.time = time_at("07:15")
    :zone => details.zone = "Asia/Tokyo"
    :minutes => details.minutes = 90
    :places => details.places = 20
    :note => details.note = "Bring a mat."
  }
}
