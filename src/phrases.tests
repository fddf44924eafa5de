import ./sheet { Mistake }
import ./test_helpers/samples

fn found_in(description: Str) -> Text {
  by_clause = samples.phrase_list().find_by_clause(description)
  by_clause.map(found => found.map(mention => mention.phrase.text).join("+")).join("; ")
}

fn read_rows(rows: Str) -> PhraseList {
  read("phrase,kind,curve\n{rows}", curves.read(samples.curves_csv))
}

test "every phrase is found in its own clause, even where phrases overlap" {
  expect found_in("Not seasonal BOAT rental. Office; snow-plowing, jet ski")
    == "not seasonal+boat+seasonal boat rental; ; snow plowing+jet ski"
  expect found_in("boat boat") == "boat+boat"
}

test "only whole words in a row match" {
  expect found_in("boathouse, sailboat, knot seasonal, small yearly, snow, plowing") == ""
  expect found_in("snow; plowing") == "; "
  expect found_in("(boat's)") == "boat"
}

test "the built-in negations need no row" {
  found = read_rows("").find_by_clause("year round, not seasonal")[0]
  expect found.map(mention => mention.phrase.meaning) == [Meaning.negating, Meaning.negating]
}

test "a phrase may be repeated only with the same meaning" {
  expect read_rows("boat,risk,boat\nBOAT,risk,boat\nYear round,negating,uniform").phrases.size == 3
  expect read_rows("jet ski,risk,boat\nJet-Ski,risk,snow") fails Mistake {
    line: 3,
    message: "\"Jet-Ski\" already has another meaning, as \"jet ski\"",
  }

  expect read_rows("year round,risk,boat") fails Mistake { line: 2, .. }
}

test "a row that makes no sense is refused" {
  (row, message) = each(
    ("boat,risk,yacht", "there's no curve called \"yacht\""),
    ("boat,risk,", "the column \"curve\" is empty"),
    (",risk,boat", "the column \"phrase\" is empty"),
    ("boat,,boat", "the kind is neither \"risk\" nor \"negating\""),
    ("all year,negating,boat", "a negating phrase can't choose a seasonal curve"),
    ("boat; dock,risk,boat", "\"boat; dock\" isn't exactly one clause, so it could never match"),
    ("-,risk,boat", "\"-\" isn't exactly one clause, so it could never match"),
  )
  expect read_rows(row) fails Mistake { line: 2, message }
}

test "a phrase's length is in characters, with a space between its words and around each symbol" {
  found = read_rows("Café,risk,boat\njet  -  ski,risk,boat\nsnow/ice,risk,snow")
    .find_by_clause("café jet ski snow/ice")[0]
  expect found.map(mention => mention.phrase.length)
    == [" café ", " jet ski ", " snow / ice "].map(needle => needle.char_count())
}
