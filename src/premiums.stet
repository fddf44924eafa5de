// Reads the premiums of policies and of changes, which share one limit.
import ./earning { Usd }
import ./sheet

// Keeps the sum of the premiums that were read, with their signs left off. If that fits in a Usd,
// then so does every total in the report.
pub type PremiumReader { unsigned_cents: i128 }

// Returns a reader whose sum starts with the premiums that were read earlier in the run.
pub fn PremiumReader.after(earlier: [Usd]) -> PremiumReader {
  PremiumReader { unsigned_cents: earlier.sum(premium => i128(premium.units).abs()) }
}

// Reads the row's premium, and adds it to the sum.
pub fn PremiumReader.read(edit self, row: sheet.Row) -> Usd {
  cell = row.cell("premium")
  premium = Usd.read(cell) else fail row.mistake("the premium isn't an amount such as 1200.50")
  if cell.has('e') or cell.has('E') {
    fail row.mistake("the premium has an exponent, so a spreadsheet may have rounded it")
  }

  @unsigned_cents += i128(premium.units).abs()
  if @unsigned_cents > Int.max_value() { fail row.mistake("the premiums are too large to add up") }
  premium
}
