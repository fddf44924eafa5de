// The example files, for the tests of other modules.
import ../assessing
import ../changes
import ../curves
import ../phrases
import ../policies
import ../sheet

pub const curves_csv: Str = embed "../../examples/curves.csv"
pub const phrases_csv: Str = embed "../../examples/phrases.csv"
pub const policies_csv: Str = embed "../../examples/policies.csv"
pub const changes_csv: Str = embed "../../examples/changes.csv"

pub fn curves_by_name() -> Map<Text, curves.Curve> {
  curves.read(curves_csv) catch _ { panic("the example has no mistake") }
}

pub fn phrase_list() -> phrases.PhraseList { phrases.read(phrases_csv, curves_by_name()) }

pub const policies_header = "policy,line,start,months,premium,description\n"
pub const header_with_curve = "policy,line,start,months,premium,description,curve\n"
pub const changes_header = "policy,date,kind,premium\n"

// Rows of a policies file, for tests that change them.
pub const two_boats = """
  M1,Marine,2027-01-15,12,1000.00,Fishing boat
  M2,Marine,2027-01-20,12,2000.00,Jet ski
  """

// Returns a policy for each description, for all of 2027. Their ids count from 1.
pub fn for_a_year(descriptions: [Str]) -> Text {
  var rows = ""
  for at, description in descriptions {
    rows.add("{at + 1},Misc,2027-01-01,12,1000.00,\"{description}\"\n")
  }

  rows
}

// Reads rows of a policies file.
pub fn written(rows: Str) -> List<policies.Policy> {
  policies.read(
    [sheet.File { name: "policies.csv", text: policies_header + rows }],
    curves_by_name(),
  )
}

pub fn changes_file(rows: Str) -> sheet.File {
  sheet.File { name: "changes.csv", text: changes_header + rows }
}

// Assesses rows of a policies file, with any rows of a changes file.
pub fn assessed(rows: Str, changed: Str = "") -> List<assessing.Assessment> {
  book = written(rows)
  assessing.assess_all(book, changes.read([changes_file(changed)], book), phrase_list())
}
