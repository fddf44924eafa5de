// Reads the changes that were made to policies after they were written.
import time
import ./booking { Changes, Entry }
import ./earning { Term }
import ./policies { Gross, Policy }
import ./sheet

const columns: [Str; 4] = ["policy", "date", "kind", "premium"]

// Returns the changes of each policy that has any, by its id.
pub fn read(text: Str, written: [Policy]) -> Map<Text, Changes> {
  terms_by_id = Map.of(written, policy => (policy.id, policy.term))
  var by_id = Map<Text, Changes>(), gross = Gross.of(written)
  sheet.each_row(text, columns, row => {
    id = row.filled_cell("policy")
    term = terms_by_id.get(id) else fail row.mistake("there's no policy \"{id}\"")
    at = read_month(row, term)
    edit changes = by_id.get_or_insert(id, Changes {})
    match row.cell("kind") {
      "endorsement" => {
        if row.cell("premium").is_empty() { fail row.mistake("an endorsement needs a premium") }
        changes.endorsements.push(Entry { at, amount: gross.read_premium(row) })
      }
      else => fail row.mistake("the kind isn't \"endorsement\"")
    }
  })

  by_id
}

// Returns the policy month that the row's date is in.
fn read_month(row: sheet.Row, term: Term) -> Size {
  claim if succeeds { result < term.months }

  date =
    time.Date.parse(row.cell("date")) else fail row.mistake("the date isn't one such as 2027-01-31")
  at = term.first.months_until(date.year_month())
  if not (0 <= at < term.months) {
    last = term.month(term.months - 1)
    fail row.mistake("the date is outside the policy's months, {term.first} to {last}")
  }

  at
}
