// Finds a phrase that points to a different curve than the one that was chosen.
import ./curves { Curve }
import ./phrases { Mention, Phrase }

// Returns the phrase that disagrees with `curve` and ends first, or the longer of two that end
// together. `clauses` has the phrases that were found in each clause.
pub fn first_phrase(clauses: [List<Mention>], curve: Curve) -> Phrase? {
  claim (result is not none) == any clause in clauses { has_disagreement(clause, curve) }
  claim if result is some(phrase) {
    clauses.find_where(clause => has_disagreement(clause, curve)) is some(at)
      and any mention in clauses[at] {
        mention.phrase == phrase and is_first_to_disagree(mention, clauses[at], curve)
      }
  }

  // No other curve's phrase goes unreported, unless it's just a part of one of this curve's.
  claim if result is none {
    every clause in clauses { all_agree(clause, curve) }
  }

  for clause in clauses {
    if first_in_clause(clause, curve) is some(mention) { return mention.phrase }
  }

  none
}

fn first_in_clause(clause: [Mention], curve: Curve) -> Mention? {
  claim (result is not none) == has_disagreement(clause, curve)
  claim if result is some(first) {
    clause.has(first) and is_first_to_disagree(first, clause, curve)
  }

  claim if result is none { all_agree(clause, curve) }

  outermost(clause)
    .filter(mention => curve_of(mention.phrase) != curve)
    .min_by(mention => (mention.end, mention.start))
}

fn curve_of(phrase: Phrase) -> Curve {
  match phrase.meaning {
    :risk(curve) => curve
    :negating => curves.uniform()
  }
}

// Leaves out each mention that lies wholly inside a longer risk phrase. A clause may have too many
// to compare every pair, so they're sorted to put each one after all that could hold it.
fn outermost(clause: [Mention]) -> List<Mention> {
  claim every mention in result { clause.has(mention) and not is_nested(mention, clause) }
  claim every mention in clause { result.has(mention) or is_nested(mention, result) }

  sorted = clause.sorted_by(mention => (mention.start, -mention.end))
  var kept = List<Mention>(), last_risk: Mention? = none
  for at, mention in sorted {
    invariant every done in 0..at { kept.has(sorted[done]) or is_nested(sorted[done], kept) }
    invariant if last_risk is some(risk) {
      risk.phrase.meaning is :risk(_) and sorted[..at].has(risk) and kept.has(risk)
    }

    // Of the risk phrases so far, the last one that was kept reaches furthest, and is the longest
    // that does.
    invariant every done in 0..at {
      if sorted[done].phrase.meaning is :risk(_) {
        last_risk is some(risk)
          and (sorted[done].end < risk.end
            or (sorted[done].end == risk.end and risk.start <= sorted[done].start))
      }
    }

    if last_risk is some(risk) and mention.end <= risk.end and size(mention) < size(risk) {
      continue
    }

    if mention.phrase.meaning is :risk(_) { last_risk = mention }
    kept.push(mention)
  }

  kept
}

fn size(mention: Mention) -> Int { mention.end - mention.start }

spec fn all_agree(clause: [Mention], curve: Curve) -> Bool {
  every mention in clause {
    mention.phrase.meaning == :risk(curve)
      or (mention.phrase.meaning is :negating and curve == curves.uniform())
      or any outer in clause {
        outer.phrase.meaning == :risk(curve) and lies_inside(mention, outer)
      }
  }
}

spec fn has_disagreement(clause: [Mention], curve: Curve) -> Bool {
  any mention in clause { disagrees(mention, clause, curve) }
}

spec fn is_first_to_disagree(first: Mention, clause: [Mention], curve: Curve) -> Bool {
  disagrees(first, clause, curve) and every other in clause {
    if disagrees(other, clause, curve) {
      first.end < other.end or (first.end == other.end and first.start <= other.start)
    }
  }
}

// Every negating phrase points to uniform, even a denied one.
spec fn disagrees(mention: Mention, clause: [Mention], curve: Curve) -> Bool {
  not is_nested(mention, clause)
    and if mention.phrase.meaning is :risk(own) { own != curve } else { curve != curves.uniform() }
}

spec fn is_nested(inner: Mention, clause: [Mention]) -> Bool {
  any outer in clause {
    outer.phrase.meaning is :risk(_) and lies_inside(inner, outer)
  }
}

spec fn lies_inside(inner: Mention, outer: Mention) -> Bool {
  outer.start <= inner.start
    and inner.end <= outer.end
    and inner.end - inner.start < outer.end - outer.start
}
