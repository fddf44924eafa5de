// Reads the written policies.
import time
import ./curves { Curve }
import ./earning { Term, Usd }
import ./premiums { PremiumReader }
import ./sheet { Place }

pub type Policy {
  pub readonly id: Text,
  pub readonly line: Text,
  pub readonly term: Term,
  pub readonly premium: Usd,
  pub readonly description: Text,
  pub readonly own_curve: Curve? = none,  // One that was set by hand.
}
  claim if @own_curve is some(curve) { earning.has_weight(curve, @term) }

const columns: [Str; 6] = ["policy", "line", "start", "months", "premium", "description"]

// Returns the policies of all the files as one list, in the order given.
pub fn read(files: [sheet.File], curves_by_name: Map<Text, Curve>) -> List<Policy> {
  var policies = List<Policy>(), places_by_id = Map<Text, Place>()
  var premium_reader = PremiumReader.after([])
  for at, file in files {
    file.parse(
      text => sheet.each_row(
        text,
        columns,
        row => {
          policy = read_policy(row, curves_by_name, edit premium_reader)
          if places_by_id.get(policy.id) is some(first) {
            of_file = if first.file == at { "" } else { " of {files[first.file].name}" }
            fail row.mistake("the policy \"{policy.id}\" is also on line {first.line}{of_file}")
          }

          places_by_id[policy.id] = Place { file: at, line: row.line }
          policies.push(policy)
        },
        optional: ["curve"],
        guess_stray_quotes: true,
      )
    )
  }

  policies
}

fn read_policy(
  row: sheet.Row,
  curves_by_name: Map<Text, Curve>,
  edit premium_reader: PremiumReader,
) -> Policy {
  id = row.filled_cell("policy")
  line = row.filled_cell("line")
  term = read_term(row)
  Policy {
    id,
    line,
    term,
    premium: premium_reader.read(row),
    description: row.cell("description"),
    own_curve: read_own_curve(row, curves_by_name, term),
  }
}

fn read_own_curve(row: sheet.Row, curves_by_name: Map<Text, Curve>, term: Term) -> Curve? {
  name = try row.optional_cell("curve")
  curve = curves.look_up(name, curves_by_name, row)

  // Such a curve would give way to the uniform one, and one that's set by hand mustn't.
  if earning.has_no_weight(curve, term) {
    fail row.mistake("the curve \"{name}\" has no weight in the term")
  }

  curve
}

fn read_term(row: sheet.Row) -> Term {
  start = time.Date.parse(row.cell("start"))
    else fail row.mistake("the start isn't a date such as 2027-01-31")
  months = row.cell("months").to_int() else fail row.mistake("months isn't a whole number")
  if months < 1 { fail row.mistake("the term is shorter than one month") }
  if start.plus_months(months - 1) is none { fail row.mistake("the term runs past the year 9999") }
  Term { first: start.year_month(), months }
}
