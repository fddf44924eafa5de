import ./test_helpers/samples

fn shown(movement: Movement) -> Text {
  "{movement.opening} {movement.written} {movement.earned} {movement.closing}"
}

fn month(text: Str) -> time.YearMonth { time.YearMonth.parse(text) else panic("it's a month") }

test "a policy's reserve runs from its start to its cancellation" {
  assessments = samples.assessed(
    "A,Marine,2027-09-30,12,1000,Boat",
    "A,2027-10-01,endorsement,89\nA,2028-01-31,cancellation,-900",
  )
  (as_of, expected) = each(
    ("0000-01", "0.00 0.00 0.00 0.00"),
    ("2027-08", "0.00 0.00 0.00 0.00"),
    ("2027-09", "0.00 1000.00 110.00 890.00"),
    ("2027-10", "890.00 89.00 44.00 935.00"),
    ("2027-12", "924.00 0.00 0.00 924.00"),
    ("2028-01", "924.00 -900.00 24.00 0.00"),
    ("2028-02", "0.00 0.00 0.00 0.00"),
    ("9999-12", "0.00 0.00 0.00 0.00"),
  )
  reserve = add_up(assessments, month(as_of))
  expect shown(reserve.by_line["Marine"]) == expected and shown(reserve.all_lines) == expected
}

test "the largest premiums are reserved and refunded exactly" {
  largest = "92233720368547758.07"
  (sign, opposite) = each(("", "-"), ("-", ""))
  assessments =
    samples.assessed("A,Marine,2027-01-01,3,{sign}{largest},Boat", "A,2027-02-01,cancellation,")
  expect shown(add_up(assessments, month("2027-01")).all_lines)
    == "0.00 {sign}{largest} 0.00 {sign}{largest}"
  expect shown(add_up(assessments, month("2027-02")).all_lines)
    == "{sign}{largest} {opposite}{largest} 0.00 0.00"
}
