// The tables of foursomes that have been confirmed or called off.
import icons { Icon }
import locale
import extra/data_table { DataTable, column }
import widgets/dialog
import widgets/toasts
import ../../../share/names { shown }
import ../../../src/proposals
import ../../../src/records { CalledOff, VolunteerRow }
import ../crossing_diagram { years }

// Has a row for each volunteer. `warned` has the numbers of the foursomes that have a warning.
pub view ConfirmedTable(rows: List<VolunteerRow>, warned: Set<Int>, edit only_warned: Bool) {
  live columns = [
    column("foursome", "Foursome"),
    column("name", "Volunteer", also_shows: ["email"]),
    column("friend", "Talks with friend"),
    column("stranger", "Talks with stranger"),
    column("gap", "Age gap"),
    column("confirmed_at", "Confirmed"),
    column("warning", "Warning", cell_class: "wrap"),
  ]

  live listed = rows.filter(row => not @only_warned or warned.has(row.foursome))
  live table = data_table.table(@listed, row => row.id, @columns, default_sort: "-foursome")

  // A foursome's button goes in the first of its rows on this page, however they're sorted.
  live leading_ids = Map.of(@table.page.reversed(), row => (row.record.foursome, row.id))

  <DataTable
    table={@table}
    label="Confirmed foursomes"
    empty={
      if rows.is_empty() {
        "No foursome has been confirmed yet."
      } else {
        "No foursome has a warning."
      }
    }
  >
    view filters() {
      <label>
        <input type="checkbox" checked={edit @only_warned}/>"Only foursomes with a warning"
      </label>
    }
    view buttons() {
      <a class="button" href="/foursomes.csv" download="foursomes.csv">
        <Icon name={icons.download}/>
        "Download as a spreadsheet"
      </a>
    }
    view cell(row, field) {
      match field {
        "foursome" => <div class="row foursome">
          <span>"{row.foursome}"</span>
          if @leading_ids.get(row.foursome) == row.id {
            if row.is_complete {
              <span class="badge success">"Complete"</span>
            } else {
              <button
                class="small"
                aria-label="Call off foursome {row.foursome}"
                on.click={await call_off(row.foursome)}
              >
                "Call off"
              </button>
            }
          }
        </div>
        "name" => <div>"{shown(row.name)}, {row.age}" <small class="under">{row.email}</small></div>
        "friend" => "{shown(row.friend)}, {row.friend_age}"
        "stranger" => "{shown(row.stranger)}, {row.stranger_age}"
        "gap" => "{years(row.gap)}"
        "confirmed_at" => "{locale.date_time(row.confirmed_at)}"
        "warning" => if not row.warning.is_empty() {
          <strong class="warning">{row.warning}</strong>
        }
        else => "{@table.cell_text(row, field)}"
      }
    }
  </DataTable>
}

fn call_off(number: Int) {
  title = "Call off confirmed foursome {number}?"
  detail = "This is only for a foursome whose conversations haven't begun, and it can't be undone. Its bookings will be freed. Both pairs will wait again, but anyone who is disabled, a coordinator or an admin will leave the study, which ends their pair."
  if await dialog.confirm(
    title,
    detail,
    accept: "Call it off",
    decline: "Keep it",
    is_destructive: true,
  ) {
    await Server.proposals.call_off_confirmed(number)
    toasts.show("Foursome {number} is called off.", kind: :success)
  }
}

pub view CalledOffTable(rows: List<CalledOff>) {
  live columns = [
    column("foursome", "Foursome"),
    column("volunteers", "Volunteers", cell_class: "wrap"),
    column("reason", "Why", cell_class: "wrap"),
    column("called_off_at", "Called off"),
  ]

  live table = data_table.table(rows, row => "{row.foursome}", @columns, default_sort: "-foursome")

  <DataTable table={@table} label="Called-off foursomes" empty="No foursome has been called off."/>
}
