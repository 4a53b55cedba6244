// The staff's table of classes, each of which leads to its roster.
import fields
import icons { Icon }
import extra/data_table { DataTable }
import widgets/tabs
import ../../src/rosters
import ../../src/timetable { Listing }
import ./class_forms { PublishDialog }
import ./layout { Shell }
import ./words

table Period | title: Str {
  upcoming   | "Upcoming"
  past       | "Started"
}

view ClassesScreen(edit period: Period = :upcoming) at "/classes" in Shell {
  live overview = await Server.rosters.overview()
  live usual_zone = copy (@overview.upcoming + @overview.past).first()?.details.zone
  var is_publishing = false

  <title>"Classes"</title>
  <header>
    <h1>"Classes"</h1>
    <button class="primary" on.click={@is_publishing = true}>
      <Icon name={icons.plus}/>"New class"
    </button>
  </header>
  <Totals upcoming={@overview.upcoming}/>
  <tabs.Tabs
    id="periods"
    aria-label="Period"
    items={Period.all}
    selected={@period}
    on.select={@period = value}
  >
    view label(tab) { {tab.title} }
  </tabs.Tabs>
  <tabs.Panel id="periods">
    match @period {
      :upcoming => <ClassTable
        listings={@overview.upcoming}
        empty="No classes are coming up. Publish one for members to ask for."
      />
      :past => <ClassTable listings={@overview.past} empty="No class has started yet."/>
    }
  </tabs.Panel>
  if @is_publishing {
    <PublishDialog usual_zone={@usual_zone} on.close={@is_publishing = false}/>
  }
}

view Totals(upcoming: List<Listing>) {
  live places = upcoming.sum(it => it.details.places)

  <dl class="stats">
    <div><dt>"Upcoming classes"</dt><dd>"{upcoming.size}"</dd></div>
    <div><dt>"Places taken"</dt><dd>"{upcoming.sum(it => it.taken)} of {@places}"</dd></div>
    <div><dt>"With a waiting list"</dt><dd>"{upcoming.count(it => it.waiting > 0)}"</dd></div>
  </dl>
}

// `order` is what the dates sort by, since their words don't.
data ClassRow {
  id: Text,
  order: Text,
  when: Text,
  title: Text,
  instructor: Text,
  taken: Int,
  places: Int,
  waiting: Int,
}

ClassRow is fields.Fields

fn row_for(listing: Listing) -> ClassRow {
  Listing { label, details, taken, waiting, longest_notice: _ } = listing
  ClassRow {
    id: label.id,
    order: "{label.day} {label.time}",
    when: words.when(label),
    title: label.title,
    instructor: details.instructor,
    taken,
    places: details.places,
    waiting,
  }
}

view ClassTable(listings: List<Listing>, empty: Str) {
  live columns = [
    data_table.column("title", "Class", cell_class: "wrap"),
    data_table.column("order", "When", also_shows: ["when"]),
    data_table.column("instructor", "Instructor"),
    data_table.column("taken", "Taken"),
    data_table.column("waiting", "Waiting"),
  ]
  live table = data_table.table(listings.map(row_for), row => copy row.id, @columns)

  <DataTable table={@table} label="Classes" empty={empty}>
    view cell(row, field) {
      match field {
        "title" => <a class="row-link" href="/classes/{row.id}">{row.title}</a>
        "order" => "{row.when}"
        "taken" => "{row.taken} of {row.places}"
        "waiting" if row.waiting > 0 => <span class="badge warning">"{row.waiting}"</span>
        else => "{@table.cell_text(row, field)}"
      }
    }
  </DataTable>
}
