// Cuts free text into clauses, and spells each in one way, so that a plain search finds a phrase.
import unicode

// A full stop after one of these doesn't end a sentence. They're spelled as in a clause.
const abbreviations: List<Text> = [
  "approx", "co", "e g", "excl", "ft", "i e", "inc", "incl", "ltd", "mt", "st", "u s",
]

type Role = in_word | between_words | ends_clause | full_stop | symbol | invisible

// Returns the clauses of `text` that aren't empty. Each is in lower case, with one space before and
// after every word, so one holds another only if it has the same whole words in a row. A hyphen
// counts as a space. Any other symbol counts as a word, so "or not, seasonal" doesn't hold
// "not seasonal".
pub fn clauses(text: Str) -> List<Text> {
  chars = unicode.name_key(text).char_list()
  var found = List<Text>(), clause = " "
  for at, char in chars {
    match role(char) {
      :in_word => clause.push_char(char)
      :between_words => end_word(edit clause)
      :ends_clause => end_clause(edit clause, edit found)
      :full_stop => if ends_sentence(clause, chars.get(at + 1)) {
        end_clause(edit clause, edit found)
      } else {
        end_word(edit clause)
      }
      :symbol => {
        end_word(edit clause)
        clause.push_char(if char == '’' { '\'' } else { char })
        end_word(edit clause)
      }
      :invisible => {}
    }
  }

  end_clause(edit clause, edit found)
  found
}

fn role(char: Char) -> Role {
  if char is ';' | '!' | '?' { return :ends_clause }
  if char is '\n' | '\u{b}' | '\u{c}' | '\r' | '\u{85}' | '\u{2028}' | '\u{2029}' {
    return :ends_clause
  }

  if char == '.' { return :full_stop }
  if char.is_space() or char == '\u{200b}' { return :between_words }
  if unicode.is_default_ignorable(char) { return :invisible }
  if unicode.is_letter(char) { return :in_word }

  match unicode.category(char) {
    :decimal_number | :nonspacing_mark | :spacing_mark => :in_word
    :dash_punctuation => :between_words
    else => :symbol
  }
}

// Returns whether a full stop ends a sentence, which it doesn't in "3.5 tons", "24ft. boat" or
// "Lake St. Clair".
fn ends_sentence(before: Str, next: Char?) -> Bool {
  if next is some(char) and role(char) is :in_word { return false }
  if before.strip_suffix("ft") is some(length) and length.bytes.last() is some('0'..='9') {
    return false
  }

  not abbreviations.any(abbreviation => before.ends_with(" {abbreviation}"))
}

fn end_word(edit clause: Text) {
  if not clause.ends_with(" ") { clause.push(' ') }
}

fn end_clause(edit clause: Text, edit found: List<Text>) {
  end_word(edit clause)
  if clause != " " { found.push(replace(edit clause, " ")) }
}
