// Reads a CSV file a row at a time, and refuses it with the line of the first row that's wrong.
import csv
import unicode
import ./addresses
import ./automations { Automation }
import ./names { Name }

pub data InvalidFile { message: Text }
data InvalidRow { message: Text }

pub fn invalid(message: Str) -> InvalidRow { InvalidRow { message } }

fn InvalidRow.on_line(self, line: Size) -> InvalidFile {
  InvalidFile { message: "line {line}: {@message}" }
}

// Refuses forms such as "Ann <ann@example.com>", which would pass for a second reader.
pub fn read_address(cell: Str) -> Str {
  address = unicode.trim(cell)
  if address.chars.any(unicode.is_default_ignorable) {
    fail invalid("the address has an invisible character")
  }

  if not addresses.is_bare(address) { fail invalid("the address must look like ann@example.com") }
  address
}

// Returns the automation that a row names, or refuses the row.
pub fn automation_named(name: Name, known: [Automation]) -> read Automation {
  known.first_where(automation => automation.name == name)
    else fail invalid("there's no automation named \"{name}\"")
}

// Hands over each row with the line that it starts on.
pub fn for_each_row<Row: csv.Csv + Owned>(text: Str, handle: fn(Row, Size) fails InvalidRow) {
  var rows = csv.named_reader(text, ',') catch e { fail InvalidFile { message: "{e}" } }
  columns = csv.column_names<Row>()
  check_line_breaks(rows.names, rows.names, columns) catch e { fail e.on_line(rows.line) }

  // Without this, an empty file would pass for a history in which nothing was sent.
  for column in columns {
    if not rows.names.has(column) {
      fail InvalidFile { message: "there's no column named \"{column}\"" }
    }
  }

  loop {
    has_row = rows.next() catch e { fail InvalidFile { message: "{e}" } }
    if not has_row { return }
    row = rows.decode<Row>() catch e { fail InvalidFile { message: "{e}" } }
    {
      check_line_breaks(rows.row, rows.names, columns)
      handle(row, rows.line)
    } catch e {
      fail e.on_line(rows.line)
    }
  }
}

// Two stray quotes make one cell of all that's between them, which may include an unsubscribe. A
// column that isn't read may have several lines, unless they have a row's worth of commas.
fn check_line_breaks(cells: [Text], header: [Text], read_columns: [Text]) {
  for index, cell in cells {
    if not cell.has('\n') { continue }
    if read_columns.has(header[index]) or cell.count(",") >= header.size - 1 {
      fail invalid("a cell runs on to the next line, so look for a stray quote")
    }
  }
}
