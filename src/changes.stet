// Reads the changes that were made to policies after they were written.
import time
import ./booking { Cancellation, Changes, Entry }
import ./clashes { Places, premiums_cover_changes }
import ./earning { Term, Usd }
import ./policies { Policy }
import ./premiums { PremiumReader }
import ./sheet { Place }

const columns: [Str; 4] = ["policy", "date", "kind", "premium"]

// Reads the files as one, and returns the changes of each policy that has any, by its id.
pub fn read(files: [sheet.File], written: [Policy]) -> Map<Text, Changes> {
  claim if succeeds { premiums_cover_changes(written, result) }
  claim if files.is_empty() { succeeds and result.is_empty() }

  // No file is left out.
  claim if succeeds {
    every file in files { sheet.each_row(file.text) returned _ }
  }

  if files.is_empty() { return Map() }  // This saves indexing the policies.
  var reader = Reader.new(written)
  for at, file in files {
    file.parse(text => {
      sheet.each_row(text, columns, row => reader.add(row, at), guess_stray_quotes: true)
    })
  }

  if clashes.first(written, reader.changes_by_id, reader.places) is some(clash) {
    fail clash.place.mistake(files, clash.message())
  }

  take reader.changes_by_id
}

// Collects each policy's changes, and refuses a row for what's known by the time that it's read.
type Reader {
  written: [Policy],
  positions_by_id: Map<Text, Int>,
  premium_reader: PremiumReader,
  changes_by_id: Map<Text, Changes> = Map(),
  places: List<Places>,  // In the order of the policies.
}

fn Reader.new(written: [Policy]) -> Reader {
  var positions_by_id = Map<Text, Int>()
  for position, policy in written { positions_by_id[policy.id] = position }

  Reader {
    written,
    positions_by_id,
    premium_reader: PremiumReader.after(written.map(policy => policy.premium)),
    places: List.filled(written.size, Places {}),
  }
}

fn Reader.add(edit self, row: sheet.Row, file: Int) {
  id = row.filled_cell("policy")
  position = @positions_by_id.get(id) else fail row.mistake("there's no policy \"{id}\"")
  at = read_month(row, @written[position].term)
  place = Place { file, line: row.line }
  edit changes = @changes_by_id.get_or_insert(id, Changes {})
  edit places = @places[position]
  match row.cell("kind") {
    "endorsement" => {
      if row.cell("premium").is_empty() { fail row.mistake("an endorsement needs a premium") }
      changes.endorsements.push(Entry { at, amount: @premium_reader.read(row) })
      places.endorsements.push(place)
    }
    "cancellation" => {
      if changes.cancellation is not none {
        fail row.mistake("the policy \"{id}\" already has a cancellation")
      }

      changes.cancellation = Cancellation { at, refund: read_refund(row, edit @premium_reader) }
      places.cancellation = place
    }
    else => fail row.mistake("the kind isn't \"endorsement\" or \"cancellation\"")
  }
}

fn read_refund(row: sheet.Row, edit premium_reader: PremiumReader) -> Usd? {
  if row.cell("premium").is_empty() { return none }
  refund = premium_reader.read(row)
  if refund > 0 {
    fail row.mistake("a cancellation's premium is its refund, so it can't be above zero")
  }

  refund
}

// Returns the policy month that the row's date is in.
fn read_month(row: sheet.Row, term: Term) -> Size {
  claim if succeeds { result < term.months }

  date =
    time.Date.parse(row.cell("date")) else fail row.mistake("the date isn't one such as 2027-01-31")
  at = term.first.months_until(date.year_month())
  if not (0 <= at < term.months) {
    last = term.month(term.months - 1)
    fail row.mistake("the date is outside the policy's months, {term.first} to {last}")
  }

  at
}
