// The example curves and phrases, for the tests of other modules.
import ./curves
import ./phrases

pub const curves_csv: Str = embed "../examples/curves.csv"
pub const phrases_csv: Str = embed "../examples/phrases.csv"

pub fn phrase_list() -> phrases.PhraseList { phrases.read(phrases_csv, curves.read(curves_csv)) }
