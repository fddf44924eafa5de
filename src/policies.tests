import ./sheet { BadFile, File, Mistake }
import ./test_helpers/samples { policies_header }

fn read_one(text: Str, curves_by_name: Map<Text, Curve> = Map()) -> List<Policy> {
  read([File { name: "policies.csv", text }], curves_by_name) catch bad { fail bad.mistake }
}

test "a policy is read, and may have no description or a return premium" {
  term = Term { first: time.YearMonth { year: 2027, month: 3 }, months: 6 }
  expect read_one(
    policies_header + "P-1, Marine ,2027-03-31,6,1200.5,\"Boat, 24 ft\"\nP-2,Auto,2027-03-01,6,-7,"
  )
    == [
      Policy { id: "P-1", line: "Marine", term, premium: 1200.50, description: "Boat, 24 ft" },
      Policy { id: "P-2", line: "Auto", term, premium: -7, description: "" },
    ]
}

test "a bad cell is refused" {
  (row, message) = each(
    (",Auto,2027-01-01,12,5,", "the column \"policy\" is empty"),
    ("A,,2027-01-01,12,5,", "the column \"line\" is empty"),
    ("A,Auto,2027-02-29,12,5,", "the start isn't a date such as 2027-01-31"),
    ("A,Auto,1/2/2027,12,5,", "the start isn't a date such as 2027-01-31"),
    ("A,Auto,2027-01-01,1.5,5,", "months isn't a whole number"),
    ("A,Auto,2027-01-01,1E+01,5,", "months isn't a whole number"),
    ("A,Auto,2027-01-01,0,5,", "the term is shorter than one month"),
    ("A,Auto,9999-12-01,2,5,", "the term runs past the year 9999"),
    ("A,Auto,2027-01-01,9223372036854775807,5,", "the term runs past the year 9999"),
    ("A,Auto,2027-01-01,12,5.001,", "the premium isn't an amount such as 1200.50"),
    ("A,Auto,2027-01-01,12,,", "the premium isn't an amount such as 1200.50"),
  )
  expect read_one(policies_header + row) fails Mistake { line: 2, message }
}

test "a premium that a spreadsheet has rounded to an exponent is refused" {
  rows = "D1,Misc,2027-01-01,12,1000.00,\nD2,Misc,2027-01-01,12,1.23E+06,"
  expect read_one(policies_header + rows) fails Mistake {
    line: 3,
    message: "the premium has an exponent, so a spreadsheet may have rounded it",
  }
}

test "a premium is read only if its digits are written out" (dollars: u32, power: u8) {
  set_time_limit(120s)
  (sign, factor) = each(("", 1), ("+", 1), ("-", -1))
  (fraction, cents) = each(("", 0), (".", 0), (".5", 50), (".25", 25), (".250", 25))
  row = "A,Auto,2027-01-01,12,{sign}{dollars}{fraction}"
  expect read_one("{policies_header}{row},")[0].premium.units
    == factor * (Int(dollars) * 100 + cents)

  exponent = "{each("e", "E")}{each("", "+", "-", "+0")}{power}"
  expect read_one("{policies_header}{row}{exponent},") fails Mistake { line: 2, .. }
}

test "the last month of the calendar can be used" {
  expect read_one(policies_header + "A,Auto,9999-12-31,1,5,").size == 1
}

test "a policy can't be counted twice" {
  expect read_one(policies_header + "A,Auto,2027-01-01,12,5,\n".repeat(2)) fails Mistake {
    line: 3,
    message: "the policy \"A\" is also on line 2",
  }
}

test "premiums that a total couldn't hold are refused" {
  largest = "A,Auto,2027-01-01,12,92233720368547758.07,\n"
  expect read_one(policies_header + largest).size == 1
  expect read_one(
    policies_header + largest + "B,Auto,2027-01-01,12,{each("0.01", "-0.01")},"
  ) fails Mistake { line: 3, message: "the premiums are too large to add up" }
}

test "the limit on premiums covers all the files together" {
  jan = File {
    name: "jan.csv",
    text: policies_header + "A,Auto,2027-01-01,12,92233720368547758.06,",
  }

  feb = File { name: "feb.csv", text: policies_header + "B,Auto,2027-02-01,12,-0.01," }
  mar = File { name: "mar.csv", text: policies_header + "C,Auto,2027-03-01,12,0.01," }
  expect read([jan, feb], Map()).size == 2
  expect read([jan, feb, mar], Map()) fails BadFile {
    name: "mar.csv",
    mistake: Mistake { line: 2, message: "the premiums are too large to add up" },
  }
}

// Returns the name of the curve that's read from a policy's `curve` cell.
fn own_curve(cell: Str, start: Str = "2027-01-01", months: Int = 12) -> Text? {
  text = "curve,{policies_header}{cell},A,Auto,{start},{months},5,"
  read_one(text, samples.curves_by_name())[0].own_curve?.name
}

test "a policy may name its own curve" {
  expect own_curve(each("boat", " boat\u{a0}")) == "boat"
  expect own_curve("uniform") == "uniform"
  expect own_curve(each("", "  ")) is none
}

test "a policy's own curve is named exactly" {
  name = each("Boat", "Uniform", "boats", "jet ski", "-")
  expect own_curve(name) fails Mistake { line: 2, message: "there's no curve called \"{name}\"" }
}

test "a policy's own curve needs weight in just one month of the term" {
  expect own_curve("snow", "2027-03-31", 8) == "snow"
  expect own_curve("snow", "2027-04-01", 8) == "snow"
  expect own_curve("snow", "2027-04-01", 7) fails Mistake {
    line: 2,
    message: "the curve \"snow\" has no weight in the term",
  }
}

test "a policy can't have two curves of its own" {
  expect read_one("curve,Curve,{policies_header}") fails Mistake {
    line: 1,
    message: "the header has more than one column \"curve\"",
  }
}
