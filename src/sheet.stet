// Reads the CSV files that the user keeps, and says where a mistake in one is.
import csv
import time
import unicode
import ./sentences { is_line_break }

pub data File { name: Text, text: Text }

pub data Mistake { line: Int, message: Text }
pub data BadFile { name: Text, mistake: Mistake }

// Calls `parse` on the file's text, and puts the file's name on any mistake that it finds.
pub fn File.parse<T: Owned>(self, parse: fn(Str) -> T fails Mistake) -> T {
  parse(@text) catch mistake { fail BadFile { name: @name, mistake } }
}

// Where a row was read. `file` is a position, since one file could be given twice.
pub data Place { file: Int, line: Int }

Place is Ordered

// For a mistake that shows only once all of `files` are read.
pub fn Place.mistake(self, files: [File], take message: Text) -> BadFile {
  BadFile { name: files[@file].name, mistake: Mistake { line: @line, message } }
}

pub type Row { pub readonly line: Int, columns: [Text], cells: [Text] }

// Returns a cell without the spaces around it. `column` has to be one that `each_row` was given.
pub fn Row.cell(self, column: Str) -> Text {
  at = @columns.find_where(name => name == column) else panic("each_row checked the columns")
  unicode.trim(@cells[at])
}

// Returns none if the cell is empty, or the file doesn't have the column.
pub fn Row.optional_cell(self, column: Str) -> Text? {
  if not @columns.any(name => name == column) { return none }
  cell = @cell(column)
  if cell.is_empty() { none } else { cell }
}

pub fn Row.filled_cell(self, column: Str) -> Text {
  cell = @cell(column)
  if cell.is_empty() { fail @mistake("the column \"{column}\" is empty") }
  cell
}

pub fn Row.mistake(self, take message: Text) -> Mistake { Mistake { line: @line, message } }

// Calls `handle` for each row that isn't blank. The header has to name each of `columns` once, in
// any order and any case, and each of `optional` once at most. It may name others.
//
// Two stray quotes can make several rows into one cell. `guess_stray_quotes` spots that by the
// dates in those rows, so it's only for a file in which every row has one.
pub fn each_row(
  text: Str,
  columns: [Str],
  handle: fn(Row) fails Mistake,
  optional: [Str] = [],
  guess_stray_quotes: Bool = false,
) {
  var reader = csv.reader(text, ',')
  header = if next_filled_row(edit reader) { reader.row } else { List<Text>() }
  names = header.map(name => unicode.trim(name).lower_ascii())
  if guess_stray_quotes { check_for_stray_quotes(header, reader.line) }
  check_header(names, reader.line, columns, optional)

  while next_filled_row(edit reader) {
    row = Row { line: reader.line, columns: names, cells: reader.row }
    if guess_stray_quotes { check_for_stray_quotes(row.cells, row.line) }
    check_width(row)
    check_unnamed_columns(row)
    handle(row)
  }
}

// Returns false if only blank rows are left. A spreadsheet saves one as a line of commas.
fn next_filled_row(edit reader: csv.Reader) -> Bool {
  loop {
    has_row = reader.next() catch e {
      fail Mistake { line: e.line, message: e.kind.message().text() }
    }

    if not has_row { return false }
    if reader.row.any(cell => not unicode.trim(cell).is_empty()) { return true }
  }
}

fn check_header(names: [Text], line: Int, columns: [Str], optional: [Str]) {
  for column in columns + optional {
    count = names.count(name => name == column)
    if count > 1 or (count == 0 and columns.has(column)) {
      how_many = if count == 0 { "no" } else { "more than one" }
      fail Mistake { line, message: "the header has {how_many} column \"{column}\"" }
    }
  }
}

fn check_width(row: Row) {
  if row.cells.size != row.columns.size {
    fail row.mistake("a row has a different number of cells than the header")
  }
}

// A stray comma pushes text to the right, so columns before the first name can't have any of it.
fn check_unnamed_columns(row: Row) {
  first_named =
    row.columns.find_where(name => not name.is_empty()) else panic("the header isn't blank")
  for at in first_named..row.columns.size {
    if row.columns[at].is_empty() and not unicode.trim(row.cells[at]).is_empty() {
      fail row.mistake(
        "there's text in column {at + 1}, which has no name, so look for a stray comma"
      )
    }
  }
}

fn check_for_stray_quotes(cells: [Text], line: Int) {
  if cells.any(cell => seems_to_hold_rows(cell)) {
    fail Mistake { line, message: "a cell seems to hold other rows, so look for a stray quote" }
  }
}

// Returns whether the cell has a line break, and a date that's set off as it would be in a row:
// with a comma on one side, and a comma or a line break on the other.
fn seems_to_hold_rows(cell: Str) -> Bool {
  if not cell.chars.any(is_line_break) { return false }

  var opener: Char? = none, piece = ""
  for char in cell.chars {
    if char != ',' and not is_line_break(char) {
      piece.push_char(char)
      continue
    }

    is_set_off = opener == ',' or (opener is not none and char == ',')
    if is_set_off and time.Date.parse(unicode.trim(piece)) is not none { return true }
    opener = char
    piece.clear()
  }

  false
}
