fn names_in(text: Str) -> List<Text> {
  var names = List<Text>()
  each_row(text, ["name"], row => names.push("{row.line}:{row.filled_cell("name")}"))
  names
}

test "a file that a spreadsheet saved is read" {
  expect names_in("\u{feff}Note, Name \r\n\"two\nlines\", Ann \r\n,\r\nx,\"Bo, Jr\"\r\n")
    == ["2:Ann", "5:Bo, Jr"]
}

test "a mistake is reported with its line" {
  expect names_in("") fails Mistake { line: 1, message: "the header has no column \"name\"" }
  expect names_in("nom\n") fails Mistake { line: 1, message: "the header has no column \"name\"" }
  expect names_in("name,x\n ,1\n") fails Mistake {
    line: 2,
    message: "the column \"name\" is empty",
  }

  expect names_in("name\na\n\"b\n") fails Mistake { line: 3, message: "a quote isn't closed" }
  expect names_in("name\na,b\n") fails Mistake { line: 2, .. }
  expect names_in("name,note\na\n") fails Mistake { line: 2, .. }
  expect names_in("name,Name\n") fails Mistake {
    line: 1,
    message: "the header has more than one column \"name\"",
  }
}

test "columns that aren't used, and blank rows, don't stop the run" {
  expect names_in("note,name,Note\nx,Ann,y\n") == ["2:Ann"]
  expect names_in(",\nnote,name\nx,Ann\n  \n") == ["3:Ann"]
}

fn titles_in(text: Str) -> List<Text> {
  var titles = List<Text>()
  each_row(text, ["name"], row => titles.push(row.optional_cell("title") else "none"), ["title"])
  titles
}

test "an optional column may be missing or empty, but can't be there twice" {
  expect titles_in("name\nAnn\n") == ["none"]
  expect titles_in(" Title ,name\n Dr ,Ann\n,Bo\n \u{a0},Cy\n") == ["Dr", "none", "none"]
  expect titles_in("title,name,TITLE\n") fails Mistake {
    line: 1,
    message: "the header has more than one column \"title\"",
  }
}

table Unused | heading: Str {
  note       | "note"
  loud       | " NOTE"
  blank      | ""
}

table BlankRow | typed: Str {
  empty        | ""
  spaces       | " \t"
  commas       | ",, ,"
  hard         | "\u{a0},"
}

test "unused columns and blank rows change nothing but line numbers" (
  left: List<Unused>,
  right: List<Unused>,
  blanks: [List<BlankRow>; 3],
) {
  [above, between, below] =
    blanks.map(rows => rows.map(row => "{row.typed}\n").join("")) else panic("there are three")
  header = left.map(column => "{column.heading},").join("")
    + "name"
    + right.map(column => ",{column.heading}").join("")
  var row = ""
  for at, column in left {
    row.add(
      if column is :blank and left[..at].any(other => other is not :blank) { "," } else { "x," }
    )
  }

  row.add("Ann" + right.map(column => if column is :blank { "," } else { ",y" }).join(""))
  expect names_in("{above}{header}\n{between}{row}\n{below}")
    == ["{blanks[0].size + blanks[1].size + 2}:Ann"]
}

// Returns whether a file with dates is refused for this cell, in a column that isn't used.
fn looks_stray(cell: Str) -> Bool {
  each_row(
    "name,note\n\nAnn,\"{cell}\"",
    ["name"],
    _ => {},
    guess_stray_quotes: true,
  ) catch mistake {
    expect mistake.line == 3 and mistake.message.contains("stray quote")
    return true
  }

  false
}

test looks_stray {
  "a\nb,2027-01-31,c"                => true
  "a,2027-01-31,b\n"                 => true
  "a\n2027-01-31,b"                  => true
  "a,2027-01-31\r\nb"                => true
  ",2027-01-31\u{b}"                 => true
  "a\n2026-05-01\nb, 2027-01-31 ,c"  => true
  "a\nb,\t2027-01-31\u{a0},c"        => true
  "a,2027-01-31,b"                   => false
  "a,\n2027-01-31\n,b"               => false
  "2027-01-31,a\nb"                  => false
  "a\nb,2027-01-31"                  => false
  "a\nb, on 2027-01-31,c"            => false
  "a\nb,2027-01-31 at noon,c"        => false
  "a\nb,2027-01,1234-56-78,1/2/27,c" => false
}

table Content | typed: Str {
  empty       | ""
  spaces      | " \u{a0}"
  word        | "x"
  zero        | "0"
}

// Each of `others` is a heading and the cell below it.
test "a row is read just when all its text is under a heading, or before the first" (
  others: List<(Content, Content)>,
  position: u8,
) {
  var columns = others.map(((heading, cell)) => (heading.typed, cell.typed))
  columns.insert(Int(position) % (others.size + 1), ("name", "Ann"))
  text =
    columns.map(column => column.0).join(",") + "\n" + columns.map(column => column.1).join(",")

  var has_begun = false, is_dropped = false
  for (heading, cell) in columns {
    if not heading.is_blank() {
      has_begun = true
    } else if has_begun and not cell.is_blank() {
      is_dropped = true
    }
  }

  if is_dropped {
    expect names_in(text) fails Mistake { line: 2, .. }
  } else {
    expect names_in(text) == ["2:Ann"]
  }
}
