// Finds where the clauses of a description end.
import unicode

const soft_hyphen: Char = '\u{ad}'

// These lead into a name or a word, so a full stop after one never ends a sentence.
const leading_abbreviations: List<Text> = [
  "approx", "capt", "e.g", "excl", "ft", "i.e", "incl", "mr", "mrs", "ms", "mt", "st", "u.s", "vs",
]

// A sentence may end with one of these, but only does if the next word is capitalized.
const other_abbreviations: List<Text> = [
  "a.m", "apt", "assn", "assoc", "aux", "ave", "bldg", "blvd", "bros", "cc", "co", "comm", "corp",
  "cov", "d.c", "dept", "dr", "equip", "est", "etc", "gal", "hp", "hwy", "inc", "ins", "jr",
  "l.l.c", "lb", "lbs", "liab", "ltd", "max", "mfg", "min", "misc", "mph", "p.m", "rd", "rte", "sq",
  "sr", "u.s.a", "yr", "yrs",
  "jan", "feb", "mar", "apr", "jun", "jul", "aug", "sep", "sept", "oct", "nov", "dec",
]

// Returns, for each character, whether a clause ends there.
pub fn cuts(chars: [Char]) -> List<Bool> {
  claim are_allowed(result, chars)

  var ends = List.filled(chars.size, false), next = chars.size
  for at, char in reverse chars {
    invariant chars[next..].first() == chars[at..].first_where(later => not is_passed_over(later))
    invariant every done in at..chars.size { is_allowed(ends[done], chars, done) }

    ends[at] = is_break(char) or (is_mark(char) and ends_sentence(chars, at, chars[next..]))
    if not is_passed_over(char) { next = at }
  }

  ends
}

pub fn is_in_word(char: Char) -> Bool {
  unicode.is_letter(char)
    or unicode.category(char) is :decimal_number | :nonspacing_mark | :spacing_mark
}

fn is_break(char: Char) -> Bool { char == ';' or is_line_break(char) }

pub fn is_line_break(char: Char) -> Bool {
  char is '\n' | '\u{b}' | '\u{c}' | '\r' | '\u{85}' | '\u{2028}' | '\u{2029}'
}

// Whether a sentence can end with this.
pub fn is_mark(char: Char) -> Bool { char is '.' | '…' | '!' | '?' }

// Whether this can stand between a mark and what shows whether the sentence goes on.
fn is_passed_over(char: Char) -> Bool {
  is_mark(char)
    or char is ' ' | '\t' | '\u{a0}' | '(' | ')' | '[' | ']' | '"' | '\'' | '“' | '”' | '‘' | '’'
}

// Returns whether the mark at `at` ends a sentence, which it doesn't in "3.5 tons", "24ft. boat",
// "Acme Corp., Ohio" or "(1998?) hull". `rest` is what follows it, less any that's passed over.
fn ends_sentence(chars: [Char], at: Int, rest: [Char]) -> Bool {
  if rest is [',' | ':', ..] { return false }
  if chars[at] == '…' { return true }

  neighbor = chars.get(at + 1)
  if chars[at] != '.' { return neighbor != ')' or is_capitalized(rest) }
  if neighbor is some(char) and is_in_word(char) { return false }

  before = chars[..at]
  if leading_abbreviations.any(short => ends_with_word(before, short)) { return false }
  if ends_with_word(before, "no") and rest is ['0'..='9', ..] { return false }
  is_capitalized(rest) or not other_abbreviations.any(short => ends_with_word(before, short))
}

// "Office" and "A clerk" show that a sentence begins, and "OFFICE", "V8" and "I/O" don't.
fn is_capitalized(text: [Char]) -> Bool {
  [first, second, ..] = text else return false
  unicode.is_upper(first)
    and (unicode.is_lower(second) or (second.is_space() and not is_line_break(second)))
}

// `word` is in lower-case ASCII. It may follow a number, as in "24ft", but not as in "1st".
fn ends_with_word(text: [Char], word: Str) -> Bool {
  start = text.size - word.size
  if start < 0 { return false }
  for at, letter in word.bytes {
    if text[start + at].lower_ascii() != Char(letter) { return false }
  }

  previous = text[..start].last() else return true
  if previous is '0'..='9' { return word is not "st" | "rd" }
  not is_in_word(previous) and previous != soft_hyphen
}

pub spec fn are_allowed(ends: [Bool], chars: [Char]) -> Bool {
  ends.size == chars.size and every at in 0..chars.size { is_allowed(ends[at], chars, at) }
}

// A clause ends at every semicolon and line break, and otherwise only at a mark that no comma or
// colon follows. Such a mark has to end it, apart from a full stop, "!)" and "?)".
spec fn is_allowed(is_cut: Bool, chars: [Char], at: Int) -> Bool {
  goes_on = chars[at + 1..].first_where(later => not is_passed_over(later)) is some(',' | ':')
  match chars[at] {
    ';' | '\n' | '\u{b}' | '\u{c}' | '\r' | '\u{85}' | '\u{2028}' | '\u{2029}' => is_cut
    '.' => not (is_cut and goes_on)
    '…' => is_cut == not goes_on
    '!' | '?' => if goes_on { not is_cut } else { is_cut or chars.get(at + 1) == ')' }
    else => not is_cut
  }
}
