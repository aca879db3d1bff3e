// The conversations that are done, newest first.
import fields
import extra/data_table { DataTable, column }
import ../../../src/schedule { Entry }
import ./schedule_row { Names, names_to_search }

// `position` is its entry's.
data Row { position: Int, start: Text, names: Text, between: Text, foursome: Int }

Row is fields.Fields

pub view DoneTable(entries: List<Entry>) {
  live columns = [
    column("start", "Start"),
    column("names", "Volunteers", cell_class: "wrap"),
    column("between", "Between"),
    column("foursome", "Foursome"),
  ]

  live rows = List.filled_by(entries.size, position => row_for(position, entries[position]))
  live table = data_table.table(@rows, row => "{row.position}", @columns, default_sort: "-start")

  <DataTable table={@table} label="Done conversations" empty="No conversation is done yet.">
    view cell(row, field) {
      match field {
        "names" => if entries.get(row.position) is some(entry) { <Names entry={entry}/> }
        else => "{@table.cell_text(row, field)}"
      }
    }
  </DataTable>
}

fn row_for(position: Int, entry: Entry) -> Row {
  Row {
    position,
    start: entry.start?.text() else panic("a done conversation has a start"),
    names: names_to_search(entry),
    between: "{entry.version.pairing.kind.name}s",
    foursome: entry.version.number,
  }
}
