// Reading a screen's table, and the spreadsheet.
import test_tabs { BrowserTab, css }
import server/scenarios { TestClient }

// The text of one column's cells, counting from 1.
pub fn cells(tab: BrowserTab, column: Int) -> List<Text> {
  tab.texts(css("tbody tr > :nth-child({column})"))
}

// Returns the spreadsheet's names with its last column, starting with their headings.
pub fn warnings_in_sheet(staff: TestClient) -> List<(Text, Text)> {
  staff.get("/foursomes.csv").body.lines().map(line => {
    values = line.replace(`"`, "").split(',').map(it => Text(it))
    (copy values[1], copy values[values.size - 1])
  })
}

// Returns a volunteer's row in the spreadsheet, from "Order" on.
pub fn sheet_from_order(staff: TestClient, name: Str) -> List<Text> {
  for line in staff.get("/foursomes.csv").body.lines() {
    values = line.replace(`"`, "").split(',').map(it => Text(it))
    if values[1] == name { return copy values[10..] }
  }

  panic("they aren't in the spreadsheet")
}
