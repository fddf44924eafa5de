// Cuts free text into clauses, and spells each in one way, so that a plain search finds a phrase.
import unicode
import ./sentences

type Role = in_word | between_words | symbol | invisible

// Returns the clauses of `text` that aren't empty. Each is in lower case, with one space before and
// after every word, so one holds another only if it has the same whole words in a row. A hyphen
// counts as a space. Any other symbol counts as a word, so "or not, seasonal" doesn't hold
// "not seasonal".
pub fn clauses(text: Str) -> List<Text> {
  // Each is a typed clause in lower case, so it has all that's between two cuts, however long.
  spec typed = typed_clauses(text)
  claim result.size == typed.size
  claim every at, clause in typed { result[at] == " {unicode.name_key(clause)} " }

  typed_clauses(text).map(clause => " {unicode.name_key(clause)} ")
}

// Returns whether "not" is one of the last two words of `before`, with no symbol after it. `before`
// is the start of one of the `clauses`, up to the end of a word.
pub fn ends_in_denial(before: Str) -> Bool {
  (earlier, some(last)) = before.cut_last(' ') else return false
  last == "not" or (earlier.ends_with(" not") and last.chars.all(sentences.is_in_word))
}

// Returns the clauses with their capitals, which help to show where a sentence ends.
fn typed_clauses(text: Str) -> List<Text> {
  spec typed = unicode.nfc(text).char_list()

  // Each clause has all the letters, digits and symbols between two cuts, in order.
  claim result.map(clause => ink(clause)) == pieces(typed, sentences.cuts(typed)).all()

  chars = unicode.nfc(text).char_list()
  cuts = sentences.cuts(chars)
  var found = List<Text>(), clause = " "
  for at, char in chars {
    invariant found.map(done => ink(done)) == pieces(chars[..at], cuts[..at]).done
    invariant ink(clause) == pieces(chars[..at], cuts[..at]).open
    invariant clause == " " or ink(clause).size > 0

    if cuts[at] {
      end_clause(edit clause, edit found)
      continue
    }

    match role(char) {
      :in_word => clause.push_char(char)
      :between_words => end_word(edit clause)
      :symbol => {
        end_word(edit clause)
        clause.push_char(if char == '’' { '\'' } else { char })
        end_word(edit clause)
      }
      :invisible => {}
    }
  }

  end_clause(edit clause, edit found)
  found
}

// What a character does where it doesn't end a clause.
fn role(char: Char) -> Role {
  claim if char is 'a'..='z' | 'A'..='Z' | '0'..='9' { result is :in_word }
  claim if char is ' ' | '\t' | '-' { result is :between_words }
  claim if char is ',' | ':' | '(' | ')' | '/' { result is :symbol }

  if sentences.is_mark(char) or char.is_space() or char == '\u{200b}' { return :between_words }
  if unicode.is_default_ignorable(char) { return :invisible }
  if sentences.is_in_word(char) { return :in_word }
  if char is '—' | '―' | '⸺' | '⸻' { return :symbol }  // A long dash parts words, as a comma does.
  if unicode.category(char) is :dash_punctuation { :between_words } else { :symbol }
}

fn end_word(edit clause: Text) {
  claim ink(clause) == ink(old clause)
  claim if old clause == " " { clause == " " }

  if not clause.ends_with(" ") { clause.push(' ') }
}

fn end_clause(edit clause: Text, edit found: List<Text>) {
  proved require clause == " " or ink(clause).size > 0
  claim clause == " "
  claim found.map(done => ink(done))
    == Pieces { done: (old found).map(done => ink(done)), open: ink(old clause) }.all()

  end_word(edit clause)
  if clause != " " { found.push(replace(edit clause, " ")) }
}

// The clauses so far, without their spaces. `open` is the one that hasn't ended yet.
spec data Pieces { done: List<List<u8>>, open: List<u8> }

spec fn Pieces.all(self) -> List<List<u8>> {
  if @open.size == 0 { @done } else { @done + [@open] }
}

spec fn pieces(chars: [Char], cuts: [Bool]) -> Pieces {
  if chars.size == 0 or cuts.size == 0 { return Pieces { done: [], open: [] } }
  before = pieces(chars[..chars.size - 1], cuts[..cuts.size - 1])
  if cuts[cuts.size - 1] { return Pieces { done: before.all(), open: [] } }
  Pieces { done: before.done, open: before.open + spelled(chars[chars.size - 1]) }
}

// A clause without its spaces.
spec fn ink(clause: [u8]) -> [u8] { clause.filter(byte => byte != ' ') }

// What a character adds to its clause, apart from spaces.
spec fn spelled(char: Char) -> [u8] {
  match role(char) {
    :in_word => "{char}".bytes
    :symbol => "{if char == '’' { '\'' } else { char }}".bytes
    else => []
  }
}
