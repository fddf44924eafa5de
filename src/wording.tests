import ./test_helpers/descriptions { Description }

test "case, spaces and hyphens make no difference" {
  text =
    each("year round", "Year-Round", " YEAR \t round. ", "year\u{a0}– round", "year\u{2011}round")
  expect clauses(text) == [" year round "]
}

test "text from a word processor is spelled like typed text" {
  expect clauses("ISN’T sea\u{ad}sonal") == clauses("isn't seasonal")
  expect clauses("CAFE\u{301}") == clauses("café")
  expect not clauses("café")[0].contains(" cafe ")
}

test "a clause ends at a semicolon, a line break or the end of a sentence" {
  end = each("; ", ";", ". ", "... ", "! ", "? ", "\n", "\r\n")
  expect clauses("boat{end}not seasonal") == [" boat ", " not seasonal "]
  expect clauses("Runs first. Not seasonal") == [" runs first ", " not seasonal "]
}

test "every kind of line break ends a clause" {
  end = each("\r", "\u{b}", "\u{c}", "\u{85}", "\u{2028}", "\u{2029}")
  expect clauses("boat{end}not seasonal") == [" boat ", " not seasonal "]
}

test "other punctuation stays in the clause, as words" {
  expect clauses("Boat, dock: (not seasonal)") == [" boat , dock : ( not seasonal ) "]
  expect clauses("snow/ice") == [" snow / ice "]
}

test "a decimal point or an abbreviation doesn't end a clause" {
  expect clauses("24.5 ft. boat on Lake St. Clair, e.g. ferry")
    == [" 24 5 ft boat on lake st clair , e g ferry "]
}

test "a length in feet doesn't end a clause, even with no space before its unit" {
  expect clauses("Year-round 24ft. boat") == [" year round 24ft boat "]
  expect clauses("Raft. Opens May 1st. Boat") == [" raft ", " opens may 1st ", " boat "]
}

test "text with no words has no clauses" { expect clauses(each("", " ", " - ", ".;\n")).is_empty() }

test "every word has one space on each side" (text: Text) {
  for clause in clauses(text) {
    expect clause.starts_with(" ") and clause.ends_with(" ")
    expect not clause.is_blank() and not clause.contains("  ")
  }
}

test "a description is cut into the clauses that it was written from" (description: Description) {
  expect clauses(description.typed()) == description.plain()
}

test "a full stop after any listed abbreviation stays in its clause" {
  short = each("approx", "Co", "e.g", "excl", "ft", "i.e", "Inc", "incl", "Ltd", "Mt", "St", "U.S")
  expect clauses("boat {short}. not seasonal").size == 1
  expect clauses("boat x{short}. not seasonal").size == 2
}

test "no sentence ends at a comma, whatever comes before it" (before: Text, after: Text) {
  marks = each(".", "...", "!", "?)", ".”")
  expect clauses("{before}x{marks}, {after}").size == clauses("{before}x, {after}").size
}

test "a capitalized word starts a sentence, after most abbreviations or a bracket" {
  end = each("Corp. ", "etc.) ", "Rd. (", "(1998?) ", "no. ")
  expect clauses("Boat {end}Office is open").size == 2
}

// This tries each character of the European scripts and their punctuation as a word's second.
test "a doubtful mark ends a sentence just before a capital and a lower-case letter or a space" {
  mark = each("hp.", "INC.", "etc.)", "(1998?)", "(new!)")
  first = each('V', 'É', 'v', '8')
  for code in 0..0x2070 {
    if 0x500 <= code < 0x2000 { continue }
    second = Char.of(u32(code)) else panic("it's no surrogate")
    is_space = second == '\t' or unicode.category(second) is :space_separator
    starts_sentence = first is 'V' | 'É' and (unicode.is_lower(second) or is_space)
    is_cut = sentences.cuts("{mark} {first}{second}".char_list())[..mark.size].has(true)
    expect is_cut == starts_sentence
  }
}

test "a sentence needn't start with a capital" {
  expect clauses("Boat. office; claims: no. office; may 3rd. office").size == 6
}

test "an ellipsis reads as three full stops" (description: Description, other: Text) {
  text = description.typed() + other
  expect clauses(text.replace("...", "…")) == clauses(text.replace("…", "..."))
}

test "a sentence may end with the name of a company, a road or a unit" (first: Description) {
  ending = each("Inc", "Co", "Ltd", "Corp", "Bros", "L.L.C", "Rd", "Ave", "lbs", "150hp", "etc")
  sentence = "{first.typed()} and {ending}."
  expect clauses("{sentence} Office is open") == clauses(sentence) + clauses("Office is open")
}

// Word processors put a hard hyphen or an en dash where a hyphen was typed.
test "of the punctuation in English text, only a hyphen or a full stop joins two words" {
  var joining = ""
  for code in 0..0x2100 {
    if 0x100 <= code < 0x2010 { continue }  // These belong to other scripts, or are spaces.
    char = Char.of(u32(code)) else panic("it's no surrogate")
    if not char.is_space() and clauses("year{char}round") == [" year round "] {
      joining.push_char(char)
    }
  }

  expect joining == "-.\u{2010}\u{2011}\u{2012}–"
}
