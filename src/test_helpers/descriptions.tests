// Descriptions for tests to generate. Each knows its own clauses and words, so a test can say what
// should be found in one without parsing it.

// There are few words, so that phrases often form, overlap and share a clause.
pub table Word | typed: Str            | plain: Str {
  boat         | "boat"                | "boat"
  boathouse    | "boathouse"           | "boathouse"
  plowing      | "Snow plowing"        | "snow plowing"
  storage      | "Winter boat storage" | "winter boat storage"
  seasonal     | "sea\u{ad}sonal"      | "seasonal"
  rental       | "boat rental"         | "boat rental"
  negated      | "not"                 | "not"
  not_open     | "not open"            | "not open"
  not_all_year | "not all year round"  | "not all year round"
  knot         | "knot"                | "knot"
  not_seasonal | "Not seasonal"        | "not seasonal"
  year_round   | "year-round"          | "year round"
  all_year     | "all year"            | "all year"
  orchard      | "orchard"             | "orchard"
  jet_ski      | "Jet Ski"             | "jet ski"
  homeowners   | "homeowners"          | "homeowners"
  cafe         | "Cafe\u{301}"         | "café"
  owners       | "owner’s"             | "owner ' s"
  saint        | "St."                 | "st"
  example      | "e.g."                | "e g"
  feet         | "24.5ft."             | "24 5ft"
  company      | "Corp. truck"         | "corp truck"
  engine       | "150hp. motor"        | "150hp motor"
  model        | "300 hp. V8"          | "300 hp v8"
  hours        | "9 a.m. (weekdays)"   | "9 a m ( weekdays )"
  number       | "No. 12"              | "no 12"
  mister       | "Mr. Smith"           | "mr smith"
  doubt        | "hull (1998?) only"   | "hull ( 1998 ) only"
  forest       | "fore\u{ad}st"        | "forest"
  first        | "first"               | "first"  // It ends as "St." does, but is no abbreviation.
}

// What may come between two words of a clause.
pub table Gap | typed: Str | plain: Str {
  space       | " "        | " "
  spaces      | "  \t"     | " "
  hard_space  | "\u{a0}"   | " "
  hyphen      | "-"        | " "
  dash        | " – "      | " "
  long_dash   | "—"        | " — "
  dot         | "."        | " "
  comma       | ", "       | " , "
  loose_comma | " , "      | " , "
  dot_comma   | "., "      | " , "
  dot_colon   | ".): "     | " ) : "
  dots_comma  | "…, "      | " , "
  loud_comma  | "?!\", "   | " \" , "
  bracket     | " ("       | " ( "
  quote       | "\""       | " \" "
}

// The plain words above that are symbols.
pub const symbols: [Str; 7] = ["'", "(", ")", "—", ",", ":", "\""]

// What may come between two clauses.
pub table End  | typed: Str {
  semicolon    | ";"
  sentence     | ". "
  paragraph    | ".\r\n\r\n"
  dots         | "... "
  ellipsis     | "… "
  exclamation  | "!"
  question     | "? "
  line         | "\n"
  vertical_tab | "\u{b}"
}

pub data Clause { words: List<(Word, Gap)>, is_in_capitals: Bool, end: End }
pub data Description { clauses: [Clause; 3] }

// Returns the text as an underwriter would type it.
pub fn Description.typed(self) -> Text {
  var text = ""
  for at, clause in @clauses {
    if at > 0 { text.add(@clauses[at - 1].end.typed) }
    for position, (word, gap) in clause.words {
      if position > 0 { text.add(gap.typed) }
      text.add(if clause.is_in_capitals { word.typed.upper_ascii() } else { Text(word.typed) })
    }
  }

  text
}

// Returns the clauses that aren't empty, in lower case and with a space around every word.
pub fn Description.plain(self) -> List<Text> {
  @clauses.filter(clause => not clause.words.is_empty()).map(clause => {
    var text = ""
    for position, (word, gap) in clause.words {
      text.add(if position > 0 { gap.plain } else { " " })
      text.add(word.plain)
    }

    text + " "
  })
}
