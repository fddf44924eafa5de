import ./test_helpers/samples

// Returns the phrase that disagrees with a curve, given the example's phrases and those in `rows`.
fn against(curve: Str, description: Str, rows: Str = "") -> Text {
  by_name = curves.read(samples.curves_csv)
  found = phrases.read(samples.phrases_csv + rows, by_name).find_by_clause(description)
  first_phrase(found, by_name[curve])?.text else "nothing"
}

test "a negating phrase points to uniform, even if it's denied" {
  description = each("Open all year", "Not open all year")
  expect against("boat", description) == "all year"
  expect against("uniform", description) == "nothing"
}

test "a phrase is ignored inside any longer risk phrase, and counts where it stands alone" {
  rows = "boat shed,risk,snow\nhouse boat,risk,snow\nnot all year rink,risk,snow\n"
  nested = each("winter boat storage", "boat shed", "house boat", "not all year rink")
  expect against("snow", "Snow plowing, {nested}", rows) == "nothing"
  expect against("snow", each("{nested} boat", "boat {nested}", "{nested}; boat"), rows) == "boat"
}

test "a phrase counts if it only overlaps a risk phrase, or is inside a negating one" {
  rows = "storage yard,risk,harvest\nboat ashore,negating,\n"
  expect against("snow", "Winter boat storage yard", rows) == "storage yard"
  expect against("uniform", "Homeowners, not boat ashore", rows) == "boat"
}

test "the phrase that ends first is named, or the longer of two that end together" {
  expect against("snow", "Jet ski, orchard; boat") == "jet ski"
  expect against("snow", "Snow plowing and then an orchard; boat") == "orchard"
  expect against("snow", "On a boat all year", "a boat all year,negating,\n") == "boat"
  expect against("snow", "Open all year", "Open ALL Year,negating,\n") == "Open ALL Year"
}
