// Reads the CSV files that the user keeps, and says where a mistake in one is.
import csv
import unicode

pub data Mistake { line: Int, message: Text }

pub type Row { pub readonly line: Int, columns: [Text], cells: [Text] }

// Returns a cell without the spaces around it. `column` has to be one that `each_row` was given.
pub fn Row.cell(self, column: Str) -> Text {
  at = @columns.find_where(name => name == column) else panic("each_row checked the columns")
  unicode.trim(@cells[at])
}

pub fn Row.filled_cell(self, column: Str) -> Text {
  cell = @cell(column)
  if cell.is_empty() { fail @mistake("the column \"{column}\" is empty") }
  cell
}

pub fn Row.mistake(self, take message: Text) -> Mistake { Mistake { line: @line, message } }

// Calls `handle` for each row that isn't blank. The header has to name all of `columns`, in any
// order and any case, and may name others.
pub fn each_row(text: Str, columns: [Str], handle: fn(Row) fails Mistake) {
  {
    var reader = csv.named_reader(text, ',')
    reader.rename_columns(name => name.trim().lower_ascii())
    for column in columns {
      if not reader.names.any(name => name == column) {
        fail Mistake { line: reader.line, message: "the header has no column \"{column}\"" }
      }
    }

    while reader.next() {
      // A spreadsheet saves a blank row as a line of commas.
      if reader.row.all(cell => cell.is_blank()) { continue }
      handle(Row { line: reader.line, columns: reader.names, cells: reader.row })
    }
  } catch csv.ParseError(e) {
    fail Mistake { line: e.line, message: e.kind.message().text() }
  }
}
