import ./sheet { Mistake }
import ./test_helpers/samples

// Reads rows of a changes file, for a policy A that runs from March to August and a B like it.
fn read_rows(rows: Str) -> Map<Text, Changes> {
  read(
    [samples.changes_file(rows)],
    samples.written("A,Auto,2027-03-15,6,100,\nB,Auto,2027-03-15,6,-100,"),
  ) catch bad {
    fail bad.mistake
  }
}

test "only a date's month counts, and the rows may come in any order" {
  by_id = read_rows(
    "A,2027-08-31,endorsement,-5\nB,2027-04-01,endorsement,0\n A ,2027-03-01,endorsement,7.5"
  )
  expect by_id["A"].endorsements == [Entry { at: 5, amount: -5 }, Entry { at: 0, amount: 7.5 }]
  expect by_id["B"].endorsements == [Entry { at: 1, amount: 0 }]
}

test "a bad change is refused on its line" {
  outside = "the date is outside the policy's months, 2027-03 to 2027-08"
  (row, message) = each(
    (",2027-04-01,endorsement,5", "the column \"policy\" is empty"),
    ("a,2027-04-01,endorsement,5", "there's no policy \"a\""),
    ("A,2027-04-01,renewal,5", "the kind isn't \"endorsement\" or \"cancellation\""),
    ("A,2027-09-01,cancellation,", outside),
    ("A,2027-04-01,cancellation,all", "the premium isn't an amount such as 1200.50"),
    (
      "A,2027-04-01,cancellation,0.01",
      "a cancellation's premium is its refund, so it can't be above zero",
    ),
    ("A,2027-04-31,endorsement,5", "the date isn't one such as 2027-01-31"),
    ("A,2027-04,endorsement,5", "the date isn't one such as 2027-01-31"),
    ("A,2027-02-28,endorsement,5", outside),
    ("A,2027-09-01,endorsement,5", outside),
    ("A,2028-04-01,endorsement,5", outside),
    ("A,2027-04-01,endorsement, ", "an endorsement needs a premium"),
    ("A,2027-04-01,endorsement,5.001", "the premium isn't an amount such as 1200.50"),
    (
      "A,2027-04-01,endorsement,1E+02",
      "the premium has an exponent, so a spreadsheet may have rounded it",
    ),
  )
  expect read_rows("B,2027-04-01,endorsement,5\n{row}") fails Mistake { line: 3, message }
}

test "the limit on premiums covers the policies and the changes together" {
  the_rest = "B,2027-04-01,endorsement,-92233720368547558.07\n"
  expect read_rows(the_rest).size == 1
  expect read_rows(the_rest + "A,2027-04-01,cancellation,").size == 2
  one_cent_more = each("endorsement,0.01", "endorsement,-0.01", "cancellation,-0.01")
  expect read_rows(the_rest + "A,2027-04-01,{one_cent_more}") fails Mistake {
    line: 3,
    message: "the premiums are too large to add up",
  }
}

test "an empty refund isn't the same as one of zero" {
  by_id = read_rows("A,2027-03-01,cancellation, \nB,2027-08-31,cancellation,0")
  expect by_id["A"].cancellation == Cancellation { at: 0, refund: none }
  expect by_id["B"].cancellation == Cancellation { at: 5, refund: Usd.units(0) }
}

test "a policy's second cancellation in the file is the mistake, whatever its date" {
  rows = "A,2027-05-01,cancellation,\nA,2027-{each("04", "05", "06")}-01,cancellation,"
  expect read_rows(rows) fails Mistake {
    line: 3,
    message: "the policy \"A\" already has a cancellation",
  }
}

test "an endorsement after its cancellation's month is the mistake, wherever it is in the file" {
  cancellation = "A,2027-05-01,cancellation,\n"
  late = "A,2027-06-01,endorsement,5\n"
  message = "the endorsement is in a later month than its policy's cancellation"
  expect read_rows(late + cancellation) fails Mistake { line: 2, message }
  expect read_rows(cancellation + late) fails Mistake { line: 3, message }
  expect read_rows(cancellation + "A,2027-05-31,endorsement,5\nB,2027-06-01,endorsement,5").size
    == 2
}

fn too_large(total: Str) -> Text {
  "the refund is more than the policy's premium and endorsements, which come to {total}"
}

test "a refund can be as large as the premium and all the endorsements, and no larger" (
  earlier: List<i16>,
  later: List<i16>,
  spare_cents: i8,
) {
  (id, premium_cents) = each(("A", 10_000), ("B", -10_000))
  total = premium_cents + (earlier + later).sum(cents => Int(cents))
  refunded = each(0, 1, total.abs(), (total + spare_cents).abs())
  rows = endorsing(id, earlier)
    + "{id},2027-05-01,cancellation,-{Usd.units(refunded)}\n"
    + endorsing(id, later)
  if premium_cents >= 0 and total < 0 {
    message = below_zero(Usd.units(total).text())
    expect read_rows(rows) fails Mistake { message, .. }
  } else if refunded == 0 or refunded <= total {
    expect read_rows(rows)[id].cancellation?.refund == Usd.units(-refunded)
  } else {
    (line, message) = (earlier.size + 2, too_large(Usd.units(total).text()))
    expect read_rows(rows) fails Mistake { line, message }
  }
}

fn endorsing(id: Str, amounts: [i16]) -> Text {
  amounts.map(cents => "{id},2027-05-31,endorsement,{Usd.units(cents)}\n").join("")
}

fn below_zero(total: Str) -> Text {
  "the policy's premium and endorsements come to {total}, which is below zero"
}

// There are few amounts, so that they often tie, or come to exactly zero or a cent less.
table Holder | id: Str | premium_cents: Int {
  first      | "A"     | 100
  second     | "B"     | 100
  free       | "C"     | 0
  returned   | "D"     | -1
}

table Amount | cents: Int {
  raise      | 100
  nothing    | 0
  cent       | -1
  half       | -50
  whole      | -100
}

test "endorsements are refused just when they take a premium below zero, on the right line" (
  rows: List<(Holder, Amount)>,
) {
  written = samples.written(
    Holder.all
      .map(holder => "{holder.id},Auto,2027-03-15,6,{Usd.units(holder.premium_cents)},\n")
      .join("")
  )
  file = samples.changes_file(
    rows
      .map(((holder, amount)) => "{holder.id},2027-04-01,endorsement,{Usd.units(amount.cents)}\n")
      .join("")
  )
  for at, (holder, amount) in rows {
    own = rows.filter(row => row.0 == holder).map(row => row.1.cents)
    total = holder.premium_cents + own.sum()
    if holder.premium_cents >= 0 and total < 0 and own.min() == amount.cents {
      mistake = Mistake { line: at + 2, message: below_zero(Usd.units(total).text()) }
      expect read([file], written) fails sheet.BadFile { name: "changes.csv", mistake }
      return
    }
  }

  expect read([file], written).values().sum(changes => changes.endorsements.size) == rows.size
}

test "of two refunds that are too large, the first that was read is named" {
  (first, second, total) = each(("A", "B", "100.00"), ("B", "A", "-100.00"))
  rows = "{first},2027-05-01,cancellation,-900\n{second},2027-04-01,cancellation,-900"
  message = too_large(total)
  expect read_rows(rows) fails Mistake { line: 2, message }
}

test "a sum below zero is named after a late endorsement, and before a refund that's too large" {
  rows = "B,2027-05-01,cancellation,-1\nA,2027-04-01,endorsement,-100.01\n"
  message = below_zero("-0.01")
  expect read_rows(rows) fails Mistake { line: 3, message }
  expect read_rows(rows + "B,2027-06-01,endorsement,5") fails Mistake {
    line: 4,
    message: "the endorsement is in a later month than its policy's cancellation",
  }
}

test "a late endorsement is named before the refund that it would make too large" {
  expect read_rows("A,2027-05-01,cancellation,-100\nA,2027-06-01,endorsement,-5") fails Mistake {
    line: 3,
    message: "the endorsement is in a later month than its policy's cancellation",
  }
}
