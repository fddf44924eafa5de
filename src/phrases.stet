// The actuary's phrase list, and the search for its phrases in a description.
import extra/multi_search
import ./curves { Curve }
import ./sheet
import ./wording

// These two negate whether or not the list has them.
const built_in_negations: [Str; 2] = ["not seasonal", "year-round"]

pub type Meaning = risk(Curve) | negating

pub data Phrase {
  text: Text,    // As the list spells it.
  length: Size,  // In characters as it's searched for, so that extra spaces don't count.
  meaning: Meaning,
}

// A phrase at one place in a clause.
pub data Mention {
  phrase: read Phrase,
  start: Size,  // In bytes of the clause as it's searched, counting the space on each side.
  end: Size,
  is_denied: Bool,  // As "year-round" is in "not open year-round".
} where phrase.meaning is :negating or not is_denied

pub type PhraseList {
  phrases: List<Phrase>,  // In the order of the searcher's needles.
  searcher: multi_search.Searcher,
}

// Returns the phrases in each clause of the description, in the order that they end. Overlapping
// phrases are all there, so a long risk phrase can't hide a negating one.
pub fn PhraseList.find_by_clause(self, description: Str) -> List<List<Mention>> {
  claim result.size == wording.clauses(description).size

  wording.clauses(description).map(clause => {
    var found = List<Mention>()
    @searcher.each_end(clause, (end, index) => {
      phrase = @phrases[index]
      start = end - @searcher.needle_size(index)
      is_denied = phrase.meaning is :negating and wording.ends_in_denial(clause[..start])
      found.push(Mention { phrase, start, end, is_denied })
    })

    found
  })
}

// Reads the phrases file. A phrase may be repeated, but only with the same meaning.
pub fn read(text: Str, curves_by_name: Map<Text, Curve>) -> PhraseList {
  var by_needle = Map<Text, Phrase>()
  for negation in built_in_negations {
    needle = wording.clauses(negation)[0]
    by_needle[needle] = Phrase { text: negation, length: needle.char_count(), meaning: :negating }
  }

  sheet.each_row(text, ["phrase", "kind", "curve"], row => {
    (needle, phrase) = read_phrase(row, curves_by_name)
    first = by_needle.get_or_insert(needle, phrase)
    if first.meaning != phrase.meaning {
      fail row.mistake("\"{phrase.text}\" already has another meaning, as \"{first.text}\"")
    }
  })

  needles = by_needle.keys()
  searcher = multi_search.compile(
    needles.map(needle => needle.bytes),
    :overlapping,
    ignore_case: false,
  ) else fail sheet.Mistake { line: 1, message: "the phrases are too long to search for" }
  PhraseList { phrases: by_needle.values(), searcher }
}

// Returns the text to search for, and the phrase that it stands for.
fn read_phrase(row: sheet.Row, curves_by_name: Map<Text, Curve>) -> (Text, Phrase) {
  text = row.filled_cell("phrase")
  [needle] = wording.clauses(text)
    else fail row.mistake("\"{text}\" isn't exactly one clause, so it could never match")
  (needle, Phrase { text, length: needle.char_count(), meaning: read_meaning(row, curves_by_name) })
}

fn read_meaning(row: sheet.Row, curves_by_name: Map<Text, Curve>) -> Meaning {
  match row.cell("kind") {
    "risk" => :risk(curves.look_up(row.filled_cell("curve"), curves_by_name, row))
    "negating" => {
      if row.cell("curve") is not "" | "uniform" {
        fail row.mistake("a negating phrase can't choose a seasonal curve")
      }

      :negating
    }
    else => fail row.mistake("the kind is neither \"risk\" nor \"negating\"")
  }
}
