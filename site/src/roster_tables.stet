// The tables on a class's roster. The screen only draws the last two when they have someone in
// them.
import avatar { Avatar }
import fields
import locale
import markup
import extra/data_table
import ../../src/rosters { Entry }
import ./words

data PersonRow {
  id: Text,
  turn: Int,
  name: Text,
  is_disabled: Bool,
  choice: Text,
  elsewhere: Text,
  made_at: Moment,
}

PersonRow is fields.Fields

pub view PlacedTable(entries: List<Entry>) {
  <PeopleTable
    rows={rows_for(entries, entry => locale.list(entry.awaited.map(words.full_name)))}
    columns={person_columns("Still waiting for")}
    sort="name"
    label="Roster"
    empty="Nobody has a place."
  />
}

pub view WaitingTable(entries: List<Entry>) {
  <PeopleTable
    rows={rows_for(entries, place_held)}
    columns={
      [data_table.column("turn", "Turn", width: 80, cell_class: "turn")]
        + person_columns("Would give up")
    }
    sort="turn"
    label="Waiting list"
  />
}

// They have no position, so there's no column for their turn.
pub view TooLateTable(entries: List<Entry>) {
  <PeopleTable
    rows={rows_for(entries, place_held)}
    columns={person_columns("Would give up")}
    sort=""
    label="Too late to move"
  />
}

fn place_held(entry: Entry) -> Text { entry.place.map(words.full_name) else "Nothing" }

fn rows_for(entries: [Entry], elsewhere: fn(Entry) -> Text) -> List<PersonRow> {
  List.filled_by(entries.size, i => PersonRow {
    id: entries[i].request_id,
    turn: i + 1,
    name: entries[i].name,
    is_disabled: entries[i].is_disabled,
    choice: words.ordinal(entries[i].rank),
    elsewhere: elsewhere(entries[i]),
    made_at: entries[i].made_at,
  })
}

fn person_columns(elsewhere: Str) -> List<data_table.Column> {
  [
    data_table.column("name", "Name", cell_class: "who"),
    data_table.column("choice", "Their choice", cell_class: "choice"),
    data_table.column("elsewhere", elsewhere, cell_class: "wrap"),
    data_table.column("made_at", "Requested", cell_class: "wide-only"),
  ]
}

view PeopleTable(
  rows: List<PersonRow>,
  columns: List<data_table.Column>,
  sort: Str,
  label: Str,
  empty: Str = "",
) {
  live table =
    data_table.table(rows, row => copy row.id, columns, default_sort: sort, is_paged: false)

  <data_table.Table table={@table} label={label} empty={empty} class="roster">
    // This names each column for roster_tables.css.
    view header(index, column) {
      <data_table.Header
        table={@table}
        index={index}
        column={column}
        data-column={markup.attribute_text(column.field)}
      />
    }
    view cell(row, field) {
      match field {
        "name" => <span class="person">
          <Avatar name={row.name}/>
          <span class="name-and-mark">
            <span class="name">{row.name}</span>
            if row.is_disabled { <span class="badge warning">"Disabled"</span> }
          </span>
        </span>
        "elsewhere" => <span class="elsewhere">{row.elsewhere}</span>
        "made_at" => "{locale.date_time(row.made_at)}"
        else => "{@table.cell_text(row, field)}"
      }
    }
  </data_table.Table>
}
