import ./test_helpers/samples

fn shown(calendar: Calendar, year: time.Year) -> Text {
  calendar.years[year].map(amount => amount.text().without_trailing_zeros()).join(" ")
}

test "policies add up by line and calendar month, and each year is kept apart" {
  totals = add_up(samples.assessed("""
    A,Liability,2027-11-30,12,100,snow plowing
    B,Marine,2027-01-01,12,100,boat
    C,Liability,2027-12-01,2,-11,snow removal
    """))

  expect totals.by_line.keys() == ["Liability", "Marine"]
  expect shown(totals.by_line["Liability"], 2027) == "0 0 0 0 0 0 0 0 0 0 10 20"
  expect shown(totals.by_line["Liability"], 2028) == "24 25 10 0 0 0 0 0 0 0 0 0"
  expect shown(totals.by_line["Marine"], 2027) == "0 0 2 6 14 20 22 20 11 4 1 0"
  expect totals.by_line["Marine"].years.size == 1
  expect shown(totals.all_lines, 2027) == "0 0 2 6 14 20 22 20 11 4 11 20"
}

test "the largest premiums add up exactly" {
  totals = add_up(samples.assessed("""
    A,Auto,2027-01-01,1,92233720368547758.06,
    B,Auto,2027-01-01,1,0.01,
    """))
  expect totals.all_lines.years[2027][0].units == Int.max_value()
}
