// Shares rows of changes among files, for the tests that run the real main.
import ./running

// Each file slows a simulated run, so test/large.sh tries hundreds instead.
pub type Cuts = List<u8> where it.size <= 4

// Returns one more part than there are cuts, in the rows' order. Some parts may be empty.
pub fn split(rows: [Text], cuts: [u8]) -> List<List<Text>> {
  bounds = [0] + cuts.map(cut => Int(cut) % (rows.size + 1)).sorted() + [rows.size]
  List.filled_by(cuts.size + 1, at => copy rows[bounds[at]..bounds[at + 1]])
}

// Writes the parts as changes0.csv, changes1.csv and so on, and returns the options that name them.
pub fn write_parts(parts: [List<Text>]) -> Text {
  var options = List<Text>()
  for at, rows in parts {
    running.write_changes(rows.join("\n"), "changes{at}.csv")
    options.push("--changes changes{at}.csv")
  }

  options.join(" ")
}
