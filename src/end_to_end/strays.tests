// Stray quotes and commas in the files.
import random
import server/scenarios { write_file }
import ../changes
import ../policies
import ../sheet
import ../test_helpers/running { prints, refuses, run, with_tool, write_policies }
import ../test_helpers/samples

const one_boat = "M1,Marine,2027-01-15,12,1000.00,Fishing boat"
const stray_quote = "a cell seems to hold other rows, so look for a stray quote"

test "a stray quote doesn't lose policies" with scenarios {
  with_tool(() => {
    write_policies("""
      M1,Marine,2027-01-15,12,1000.00,"Sea Ray boat
      L1,Liability,2027-01-01,12,600.00,Bakery
      L2,Liability,2027-01-01,12,900.00,Snow plowing blade 96"

      """)
    expect run("policies.csv") == refuses("policies.csv: line 2: {stray_quote}")
  })
}

test "a stray quote in an ignored column doesn't lose changes" with scenarios {
  with_tool(() => {
    write_policies(one_boat)
    write_file(
      "changes.csv",
      """
        date,policy,kind,premium,note
        2027-05-02,M1,endorsement,50.00,trailer
        2027-06-20,M1,endorsement,100.00,"new motor
        2027-07-20,M1,endorsement,200.00,propeller 14"

        """,
    )
    expect run("--changes changes.csv --csv policies policies.csv")
      == refuses("changes.csv: line 3: {stray_quote}")
  })
}

test "other cells of several lines are accepted, as is any in the lists" with scenarios {
  with_tool(() => {
    write_file(
      "phrases.csv",
      """
        phrase,kind,curve,note
        boat,risk,boat,"Added, 2026-05-01,
        by the actuary"
        jet ski,risk,boat,
        snow plowing,risk,snow,
        """,
    )
    write_file(
      "policies.csv",
      """
        ,policy,line,start,months,premium,description,,
        1,M1,Marine,2027-01-15,12,1000.00,"Boat, motor, trailer, cover
        Surveyed 2026-05-01, no faults, no claims, one owner",,
        2,M2,Marine,2027-01-15,12,800.00,"Jet ski, 2026-05-01, new", ,
        3,L1,Liability,2027-01-01,12,900.00,"Snow plowing since
        2020-11-01
        Two trucks",,
        """,
    )
    expect run("--csv policies policies.csv") == prints("""
      policy,line,premium,curve,phrase,reason
      M1,Marine,1000.00,boat,boat,longest match
      M2,Marine,800.00,boat,jet ski,longest match
      L1,Liability,900.00,snow,snow plowing,longest match
      """)
  })
}

fn unnamed(column: Int) -> Text {
  "there's text in column {column}, which has no name, so look for a stray comma"
}

test "a stray comma doesn't lose the end of a description" with scenarios {
  with_tool(() => {
    write_file(
      "policies.csv",
      """
        policy,line,start,months,premium,description,,
        M1,Marine,2027-01-15,12,1000.00,Jet ski,,
        M2,Marine,2027-01-15,12,1000.00,Boat, not seasonal,
        """,
    )
    expect run("--csv policies policies.csv") == refuses("policies.csv: line 3: {unnamed(7)}")
  })
}

test "a stray comma doesn't lose the end of an amount" with scenarios {
  with_tool(() => {
    write_policies(one_boat)
    write_file("changes.csv", "policy,date,kind,premium,,\nM1,2027-06-20,endorsement,1,200.00,")
    expect run("--changes changes.csv policies.csv") == refuses("changes.csv: line 2: {unnamed(5)}")
  })
}

test "text under an unnamed column is a mistake in the lists too" with scenarios {
  (file, header, row, column) = each(
    ("phrases.csv", "phrase,kind,curve, ", "boat,risk,boat,snow", 4),
    ("curves.csv", "{samples.curves_csv.lines()[0]},,", "boat,10000{",0".repeat(11)},,5", 15),
  )
  with_tool(() => {
    write_file(file, "{header}\n{row}")
    expect run("policies.csv") == refuses("{file}: line 2: {unnamed(column)}")
  })
}

// In a row, # stands for its number.
table Kind | header: Str                                         | row: Str {
  policies | "policy,line,start,months,premium,description,note" | "M#,Auto,2027-01-15,12,5,Boat,new"
  changes  | "policy,date,kind,premium,note"                     | "M,2027-06-20,endorsement,#,new"
}

// Returns how many policies or changes are read, or none if the file is refused.
fn Kind.rows_read(self, text: Str) -> Int? {
  files = [sheet.File { name: "typed.csv", text }]
  {
    match self {
      :policies => policies.read(files, samples.curves_by_name()).size
      :changes =>
        changes.read(files, samples.written("M,Auto,2027-01-15,12,5,"))["M"].endorsements.size
    }
  } catch _ {
    return none
  }
}

type RowCount = Int where 1 <= it <= 5

// Returns the header and the rows, with the columns in a shuffled order.
fn Kind.cells(self, count: RowCount, seed: u8, padding: Str) -> List<List<Text>> {
  List.filled_by(count + 1, at => {
    line = if at == 0 { Text(@header) } else { @row.replace("#", "{at}") }
    var cells = line.split(',').map(cell => "{padding}{cell}{padding}"), rng = random.new(seed)
    rng.shuffle(edit cells)
    cells
  })
}

test "wherever two stray quotes are, every row is read or the file is refused" (
  count: RowCount,
  seed: u8,
  lines: [u8; 2],
  columns: [u8; 2],
) {
  kind = each(Kind.all)
  line_break = each("\n", "\r\n")
  var rows = kind.cells(count, seed, padding: each("", " "))
  expect kind.rows_read(rows.map(row => row.join(",")).join(line_break)) == count

  // The second quote is often in the first's column. After one in the header it always is, since
  // there may otherwise be no whole date between them, which README.md gives as a limit.
  (first, last) = (Int(lines[0]) % rows.size, Int(lines[1]) % rows.size)
  (top, bottom) = (min(first, last), max(first, last))
  opened = Int(columns[0]) % rows[0].size
  closed = if top == 0 or each(true, false) { opened } else { Int(columns[1]) % rows[0].size }
  rows[top][opened].insert(0, "\"")
  rows[bottom][closed].add("\"")
  read = kind.rows_read(rows.map(row => row.join(",")).join(line_break))
  expect read is none or read == count
}
