// Cuts free text into clauses, and spells each in one way, so that a plain search finds a phrase.
import unicode

// A full stop after one of these doesn't end a sentence. They're spelled as in a clause.
const abbreviations: List<Text> = [
  "approx", "co", "e g", "excl", "ft", "i e", "inc", "incl", "ltd", "mt", "st", "u s",
]

type Role = in_word | between_words | ends_clause | full_stop | symbol | invisible

// Returns the clauses of `text` that aren't empty. Each is in lower case, with one space before and
// after every word, so one holds another only if it has the same whole words in a row. A hyphen
// counts as a space. Any other symbol counts as a word, so "or not, seasonal" doesn't hold
// "not seasonal".
pub fn clauses(text: Str) -> List<Text> {
  spec folded = unicode.name_key(text).char_list()

  // The text is cut at every break, perhaps at full stops, and nowhere else. Each clause has all
  // the letters, digits and symbols between two cuts, in order.
  claim any cuts: Cuts {
    are_allowed(cuts.at, folded)
      and result.map(clause => ink(clause)) == pieces(folded, cuts.at).all()
  }

  chars = unicode.name_key(text).char_list()
  var found = List<Text>(), clause = " "
  spec var cuts: [Bool] = []
  for at, char in chars {
    invariant cuts.size == at and are_allowed(cuts, chars[..at])
    invariant found.map(done => ink(done)) == pieces(chars[..at], cuts).done
    invariant ink(clause) == pieces(chars[..at], cuts).open
    invariant clause == " " or ink(clause).size > 0

    spec cuts = cuts + [
      role(char) is :ends_clause
        or (role(char) is :full_stop and ends_sentence(clause, chars.get(at + 1))),
    ]
    match role(char) {
      :in_word => clause.push_char(char)
      :between_words => end_word(edit clause)
      :ends_clause => end_clause(edit clause, edit found)
      :full_stop => if ends_sentence(clause, chars.get(at + 1)) {
        end_clause(edit clause, edit found)
      } else {
        end_word(edit clause)
      }
      :symbol => {
        end_word(edit clause)
        clause.push_char(if char == '’' { '\'' } else { char })
        end_word(edit clause)
      }
      :invisible => {}
    }
  }

  end_clause(edit clause, edit found)
  spec made = Cuts { at: cuts }
  prove are_allowed(made.at, chars) and found.map(done => ink(done)) == pieces(chars, made.at).all()
  found
}

fn role(char: Char) -> Role {
  claim if char is 'a'..='z' | '0'..='9' { result is :in_word }
  claim if char is ' ' | '\t' | '-' { result is :between_words }
  claim if char is ',' | ':' | '(' | ')' | '/' { result is :symbol }

  if char is ';' | '!' | '?' { return :ends_clause }
  if char is '\n' | '\u{b}' | '\u{c}' | '\r' | '\u{85}' | '\u{2028}' | '\u{2029}' {
    return :ends_clause
  }

  if char == '.' { return :full_stop }
  if char.is_space() or char == '\u{200b}' { return :between_words }
  if unicode.is_default_ignorable(char) { return :invisible }
  if unicode.is_letter(char) { return :in_word }

  match unicode.category(char) {
    :decimal_number | :nonspacing_mark | :spacing_mark => :in_word
    :dash_punctuation => :between_words
    else => :symbol
  }
}

// Returns whether a full stop ends a sentence, which it doesn't in "3.5 tons", "24ft. boat" or
// "Lake St. Clair".
fn ends_sentence(before: Str, next: Char?) -> Bool {
  if next is some(char) and role(char) is :in_word { return false }
  if before.strip_suffix("ft") is some(length) and length.bytes.last() is some('0'..='9') {
    return false
  }

  not abbreviations.any(abbreviation => before.ends_with(" {abbreviation}"))
}

fn end_word(edit clause: Text) {
  claim ink(clause) == ink(old clause)
  claim if old clause == " " { clause == " " }

  if not clause.ends_with(" ") { clause.push(' ') }
}

fn end_clause(edit clause: Text, edit found: List<Text>) {
  proved require clause == " " or ink(clause).size > 0
  claim clause == " "
  claim found.map(done => ink(done))
    == Pieces { done: (old found).map(done => ink(done)), open: ink(old clause) }.all()

  end_word(edit clause)
  if clause != " " { found.push(replace(edit clause, " ")) }
}

// For each character of a text, whether a clause ends there.
spec data Cuts { at: List<Bool> }

// The clauses so far, without their spaces. `open` is the one that hasn't ended yet.
spec data Pieces { done: List<List<u8>>, open: List<u8> }

spec fn Pieces.all(self) -> List<List<u8>> {
  if @open.size == 0 { @done } else { @done + [@open] }
}

spec fn are_allowed(cuts: [Bool], chars: [Char]) -> Bool {
  cuts.size == chars.size and every at, char in chars { char == '.' or cuts[at] == is_break(char) }
}

spec fn pieces(chars: [Char], cuts: [Bool]) -> Pieces {
  if chars.size == 0 or cuts.size == 0 { return Pieces { done: [], open: [] } }
  before = pieces(chars[..chars.size - 1], cuts[..cuts.size - 1])
  if cuts[cuts.size - 1] { return Pieces { done: before.all(), open: [] } }
  Pieces { done: before.done, open: before.open + spelled(chars[chars.size - 1]) }
}

spec fn is_break(char: Char) -> Bool {
  char is ';' | '!' | '?' | '\n' | '\u{b}' | '\u{c}' | '\r' | '\u{85}' | '\u{2028}' | '\u{2029}'
}

// A clause without its spaces.
spec fn ink(clause: [u8]) -> [u8] { clause.filter(byte => byte != ' ') }

// What a character adds to its clause, apart from spaces.
spec fn spelled(char: Char) -> [u8] {
  match role(char) {
    :in_word => "{char}".bytes
    :symbol => "{if char == '’' { '\'' } else { char }}".bytes
    else => []
  }
}
