// Reads the changes that were made to policies after they were written.
import time
import ./booking { Cancellation, Changes, Entry }
import ./earning { Term, Usd }
import ./policies { Policy }
import ./premiums { PremiumReader }
import ./sheet { Place }

const columns: [Str; 4] = ["policy", "date", "kind", "premium"]

data Endorsed { id: Text, entry: Entry, place: Place }

// Reads the files as one, and returns the changes of each policy that has any, by its id.
pub fn read(files: [sheet.File], written: [Policy]) -> Map<Text, Changes> {
  claim if succeeds { are_covered(written, result) }
  claim if files.is_empty() { succeeds and result.is_empty() }

  // No file is left out.
  claim if succeeds {
    every file in files { sheet.each_row(file.text) returned _ }
  }

  if files.is_empty() { return Map() }  // This saves indexing the policies.
  terms_by_id = Map.of(written, policy => (policy.id, policy.term))
  var by_id = Map<Text, Changes>(), endorsed = List<Endorsed>()
  var premium_reader = PremiumReader.after(written.map(policy => policy.premium))
  var cancellation_places = Map<Text, Place>()
  for position, file in files {
    file.parse(
      text => sheet.each_row(text, columns, row => {
        id = row.filled_cell("policy")
        term = terms_by_id.get(id) else fail row.mistake("there's no policy \"{id}\"")
        at = read_month(row, term)
        place = Place { file: position, line: row.line }
        edit changes = by_id.get_or_insert(id, Changes {})
        match row.cell("kind") {
          "endorsement" => {
            if row.cell("premium").is_empty() { fail row.mistake("an endorsement needs a premium") }
            entry = Entry { at, amount: premium_reader.read(row) }
            changes.endorsements.push(entry)
            endorsed.push(Endorsed { id, entry, place })
          }
          "cancellation" => {
            if changes.cancellation is not none {
              fail row.mistake("the policy \"{id}\" already has a cancellation")
            }

            changes.cancellation = Cancellation {
              at,
              refund: read_refund(row, edit premium_reader),
            }

            cancellation_places[id] = place
          }
          else => fail row.mistake("the kind isn't \"endorsement\" or \"cancellation\"")
        }
      }, guess_stray_quotes: true)
    )
  }

  // A cancellation may be read after an endorsement that it rules out.
  for endorsement in endorsed {
    if by_id[endorsement.id].cancellation is some(cancellation)
        and cancellation.at < endorsement.entry.at {
      fail endorsement.place.mistake(
        files,
        "the endorsement is in a later month than its policy's cancellation",
      )
    }
  }

  // Only the sum counts, so one that's read later can make up for another.
  below_zero = written.filter(policy => {
    by_id.get(policy.id) is some(changes) and changes.endorse_below_zero(policy.premium)
  })

  if not below_zero.is_empty() {
    places = most_negative_places(endorsed)
    policy = below_zero.min_by(each => places[each.id]) else panic("it isn't empty")
    total = by_id[policy.id].before_refund(policy.premium)
    fail places[policy.id].mistake(
      files,
      "the policy's premium and endorsements come to {total}, which is below zero",
    )
  }

  // Endorsements that are read later count toward a refund's limit too.
  overdrawn = written.filter(policy => {
    by_id.get(policy.id) is some(changes) and changes.refund_is_too_large(policy.premium)
  })

  if overdrawn.min_by(policy => cancellation_places[policy.id]) is some(policy) {
    total = by_id[policy.id].before_refund(policy.premium)
    fail cancellation_places[policy.id].mistake(
      files,
      "the refund is more than the policy's premium and endorsements, which come to {total}",
    )
  }

  by_id
}

// Whether no policy's endorsements or refund take back more than it has.
pub spec fn are_covered(written: [Policy], by_id: Map<Text, Changes>) -> Bool {
  every policy in written {
    if by_id.get(policy.id) is some(changes) {
      changes.endorsements_are_covered(policy.premium) and changes.refund_is_covered(policy.premium)
    }
  }
}

// Returns where each policy's most negative endorsement is, or the first read in a tie.
fn most_negative_places(endorsed: [Endorsed]) -> Map<Text, Place> {
  var places = Map<Text, Place>()
  for endorsement in endorsed.sorted_by(each => each.entry.amount) {
    if not places.has(endorsement.id) { places[endorsement.id] = endorsement.place }
  }

  places
}

fn read_refund(row: sheet.Row, edit premium_reader: PremiumReader) -> Usd? {
  if row.cell("premium").is_empty() { return none }
  refund = premium_reader.read(row)
  if refund > 0 {
    fail row.mistake("a cancellation's premium is its refund, so it can't be above zero")
  }

  refund
}

// Returns the policy month that the row's date is in.
fn read_month(row: sheet.Row, term: Term) -> Size {
  claim if succeeds { result < term.months }

  date =
    time.Date.parse(row.cell("date")) else fail row.mistake("the date isn't one such as 2027-01-31")
  at = term.first.months_until(date.year_month())
  if not (0 <= at < term.months) {
    last = term.month(term.months - 1)
    fail row.mistake("the date is outside the policy's months, {term.first} to {last}")
  }

  at
}
