import ./test_helpers/descriptions { End, Gap }
import ./test_helpers/samples

fn choice_for(description: Str) -> Choice {
  choose(samples.phrase_list().find_by_clause(description))
}

fn chosen(description: Str) -> Text {
  choice = choice_for(description)
  "{choice.curve.name} by {choice.phrase?.text else "nothing"}"
}

test "the longest risk phrase chooses the curve, in whichever clause it is" {
  expect chosen("Fishing boat") == "boat by boat"
  expect chosen("Winter boat storage") == "snow by winter boat storage"
  expect chosen("Boat; snow plowing; orchard") == "snow by snow plowing"
  expect chosen("Homeowners with a boat") == "uniform by homeowners"
}

test "of two phrases that are as long, the first in the text wins" {
  expect chosen("orchard and jet ski") == "harvest by orchard"
  expect chosen("jet ski; orchard") == "boat by jet ski"
}

test "a negation overrides a longer match in its clause, before it, after it or overlapping it" {
  expect chosen("Year round winter boat storage") == "uniform by year-round"
  expect chosen("Winter boat storage, all year") == "uniform by all year"
  expect chosen("Not seasonal boat rental") == "uniform by not seasonal"
  expect choice_for("Not seasonal boat rental").reason is :overrides(seasonal)
    and seasonal.text == "seasonal boat rental"
}

test "a negation in another clause doesn't override" {
  expect chosen("Snow plowing. Office is open year-round") == "snow by snow plowing"
  expect chosen("Not seasonal; boat") == "boat by boat"
  expect chosen("Year-round homeowners; snow plowing") == "snow by snow plowing"
}

test "an override makes the whole policy uniform" {
  expect chosen("Snow plowing; boat, year-round") == "uniform by year-round"
}

test "a negation alone is a match, and no phrase isn't" {
  expect chosen("Bakery, open all year") == "uniform by all year"
  expect choice_for("Bakery, open all year").reason is :only_negation
  expect chosen(each("Bakery", "")) == "uniform by nothing"
  expect choice_for(each("Bakery", "")).reason is :no_match
}

test "an override names the first clause with both, its first negation and its longest season" {
  choice = choice_for(
    "Not seasonal; boat, homeowners, orchard, jet ski, all year, year-round; snow plowing all year"
  )
  expect choice.phrase?.text == "all year"
  expect choice.reason is :overrides(seasonal) and seasonal.text == "orchard"
}

test "an override is found at the end of a long clause, or after many clauses" {
  before = each("boat ", "boat; ", "boat. ", "bakery\n").repeat(2000)
  expect chosen(before + "snow plowing, not seasonal") == "uniform by not seasonal"
}

test "a mark in the middle of a sentence doesn't hide a negation" {
  description = each(
    "Snow plowing for Acme Corp., year-round",
    "Snow plowing for Smith Bros. (year-round)",
    "Year-round 150 hp. boat",
    "Boat No. 12, year-round",
    "Boat owned by Mr. Smith, year-round",
    "Boat, trailer etc. used year-round",
    "Boat (1998?) used year-round",
  )
  expect chosen(description) == "uniform by year-round"
}

test "a negation in the next sentence doesn't override, however the first one ends" {
  first = each("Snow plowing for Acme Inc.", "Snow plowing by Smith & Co.", "Snow plowing…")
  expect chosen("{first} Office is open year-round.") == "snow by snow plowing"
}

test "the words on either side of a long dash aren't a phrase" {
  expect chosen("Boat, first year—round trip to Maine is covered") == "boat by boat"
  expect chosen("Roof collapse from snow—plowing is excluded") == "uniform by nothing"
}

test "a negation that's denied overrides nothing, and isn't a match" {
  expect chosen("Snow plowing, not year-round") == "snow by snow plowing"
  expect chosen("Snow plowing, NOT open year-round") == "snow by snow plowing"
  expect chosen("Boat, not all year round") == "boat by boat"
  expect choice_for("Bakery, not year-round").reason is :no_match
}

test "a negation that isn't denied overrides, even with a \"not\" nearby" {
  description = each(
    "Boat, leased or not, year-round",
    "Boat not laid up year-round",
    "Leased or not. Year-round boat",
    "Boat, top knot year-round",
  )
  expect chosen(description) == "uniform by year-round"
  expect chosen("Boat, not seasonal") == "uniform by not seasonal"
  expect chosen("Snow plowing, not year-round, but staffed all year") == "uniform by all year"
}

test "\"not\" denies across one word at most, and across no symbol" (
  first_gap: Gap,
  second_gap: Gap,
) {
  word = each("open", "24", "été", "营业")
  negation = each("year-round", "all year", "not seasonal")
  (between, is_denied) = each(
    ("{first_gap.typed}", first_gap.plain == " "),
    ("{first_gap.typed}{word}{second_gap.typed}", first_gap.plain + second_gap.plain == "  "),
    (" {word}{first_gap.typed}{word}{second_gap.typed}", false),
  )
  expect chosen("Boat, not{between}{negation}")
    == if is_denied { "boat by boat" } else { "uniform by {negation}" }
}

test "only the whole word \"not\" denies, before the phrase and in its clause" {
  description = each(
    "Not{each(End.all).typed}year-round boat",
    "Boat {each("cannot", "notable", "isn't", "never", "no")} year-round",
    "Boat, year-round not",
  )
  expect chosen(description) == "uniform by year-round"
}

test "a denied phrase still overrides where it's repeated, and a risk phrase is never denied" {
  expect chosen("Boat not year-round, dock year-round") == "uniform by year-round"
  expect chosen("Boat year-round, dock not year-round") == "uniform by year-round"
  expect chosen("Not a boat") == "boat by boat"
}
