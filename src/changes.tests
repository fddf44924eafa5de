import ./samples
import ./sheet { Mistake }

// Reads rows of a changes file, for a policy A that runs from March to August and a B like it.
fn read_rows(rows: Str) -> Map<Text, Changes> {
  read(
    samples.changes_header + rows,
    samples.written("A,Auto,2027-03-15,6,100,\nB,Auto,2027-03-15,6,-100,"),
  )
}

test "only a date's month counts, and the rows may come in any order" {
  by_id = read_rows(
    "A,2027-08-31,endorsement,-5\nB,2027-04-01,endorsement,0\n A ,2027-03-01,endorsement,7.5"
  )
  expect by_id["A"].endorsements == [Entry { at: 5, amount: -5 }, Entry { at: 0, amount: 7.5 }]
  expect by_id["B"].endorsements == [Entry { at: 1, amount: 0 }]
}

test "a bad change is refused on its line" {
  outside = "the date is outside the policy's months, 2027-03 to 2027-08"
  (row, message) = each(
    (",2027-04-01,endorsement,5", "the column \"policy\" is empty"),
    ("a,2027-04-01,endorsement,5", "there's no policy \"a\""),
    ("A,2027-04-01,renewal,5", "the kind isn't \"endorsement\""),
    ("A,2027-04-31,endorsement,5", "the date isn't one such as 2027-01-31"),
    ("A,2027-04,endorsement,5", "the date isn't one such as 2027-01-31"),
    ("A,2027-02-28,endorsement,5", outside),
    ("A,2027-09-01,endorsement,5", outside),
    ("A,2028-04-01,endorsement,5", outside),
    ("A,2027-04-01,endorsement, ", "an endorsement needs a premium"),
    ("A,2027-04-01,endorsement,5.001", "the premium isn't an amount such as 1200.50"),
    (
      "A,2027-04-01,endorsement,1E+02",
      "the premium has an exponent, so a spreadsheet may have rounded it",
    ),
  )
  expect read_rows("B,2027-04-01,endorsement,5\n{row}") fails Mistake { line: 3, message }
}

test "the limit on premiums covers the policies and the changes together" {
  the_rest = "A,2027-04-01,endorsement,-92233720368547558.07\n"
  expect read_rows(the_rest).size == 1
  expect read_rows(the_rest + "B,2027-04-01,endorsement,{each("0.01", "-0.01")}") fails Mistake {
    line: 3,
    message: "the premiums are too large to add up",
  }
}
