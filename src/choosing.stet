// Chooses a policy's curve from the phrases in its description.
import ./curves { Curve }
import ./phrases { Phrase }

pub type Reason = longest_match | overrides(seasonal: Phrase) | only_negation | no_match

pub data Choice {
  curve: Curve,
  phrase: Phrase?,  // The one that chose the curve.
  reason: Reason,
}

// `clauses` has the phrases that were found in each clause. Where phrases tie, the first one wins.
pub fn choose(clauses: [List<Phrase>]) -> Choice {
  spec is_overridden = any clause in clauses { has_both(clause) }
  spec has_risk = any clause in clauses {
    any phrase in clause { phrase.meaning is :risk(_) }
  }

  // A negation beside a seasonal phrase wins, whatever else was found and however long it is.
  claim if is_overridden {
    result.curve == curves.uniform()
      and result.phrase is some(chosen)
      and chosen.meaning is :negating
  }

  // Otherwise the longest risk phrase chooses the curve.
  claim if has_risk and not is_overridden {
    result.phrase is some(chosen)
      and chosen.meaning == :risk(result.curve)
      and every clause in clauses {
        every phrase in clause {
          phrase.meaning is :negating or phrase.length <= chosen.length
        }
      }
  }

  claim if not has_risk { result.curve == curves.uniform() }
  claim (result.reason is :no_match) == every clause in clauses { clause.is_empty() }

  // The report never gives a phrase that wasn't found.
  claim if result.phrase is some(chosen) {
    any clause in clauses { clause.has(chosen) }
  }

  // The reason says which of those rules applied.
  claim (result.reason is :overrides(_)) == is_overridden
  claim (result.reason is :longest_match) == (has_risk and not is_overridden)
  claim (result.phrase is none) == (result.reason is :no_match)

  // An override names two phrases of one clause, which is the first to have both: its first
  // negating phrase, and its longest seasonal one.
  claim if result.reason is :overrides(seasonal) {
    clauses.find_where(clause => has_both(clause)) is some(at)
      and result.phrase == clauses[at].first_where(phrase => phrase.meaning is :negating)
      and is_first_longest(seasonal, clauses[at].filter(phrase => has_season(phrase)))
  }

  // Of risk phrases that are as long, the first is chosen, and so is the first of lone negations.
  spec all_found = clauses.flat_map(clause => clause)
  claim if result.reason is :longest_match {
    result.phrase is some(chosen)
      and is_first_longest(chosen, all_found.filter(phrase => phrase.meaning is :risk(_)))
  }

  claim if result.reason is :only_negation {
    result.phrase is some(chosen) and chosen.meaning is :negating and all_found.first() == chosen
  }

  for clause in clauses {
    negation = clause.first_where(is_negating) else continue
    seasonal = clause.filter(is_seasonal).max_by(phrase => phrase.length) else continue
    return Choice { curve: curves.uniform(), phrase: negation, reason: :overrides(seasonal) }
  }

  found = clauses.flat_map(clause => clause)
  risks = found.filter(phrase => not is_negating(phrase))
  if risks.max_by(phrase => phrase.length) is some(longest) and longest.meaning is :risk(curve) {
    return Choice { curve, phrase: longest, reason: :longest_match }
  }

  reason: Reason = if found.is_empty() { :no_match } else { :only_negation }
  Choice { curve: curves.uniform(), phrase: found.first(), reason }
}

fn is_negating(phrase: Phrase) -> Bool { phrase.meaning is :negating }

fn is_seasonal(phrase: Phrase) -> Bool {
  phrase.meaning is :risk(curve) and curve != curves.uniform()
}

// Whether a clause has both a negating phrase and a seasonal one.
spec fn has_both(clause: [Phrase]) -> Bool {
  (any phrase in clause { phrase.meaning is :negating })
    and any phrase in clause { has_season(phrase) }
}

spec fn has_season(phrase: Phrase) -> Bool {
  phrase.meaning is :risk(curve) and curve != curves.uniform()
}

// Whether `chosen` is one of the candidates, none is longer, and all those before it are shorter.
spec fn is_first_longest(chosen: Phrase, candidates: [Phrase]) -> Bool {
  any at, candidate in candidates {
    candidate == chosen
      and (every other in candidates { other.length <= chosen.length })
      and every earlier in 0..at { candidates[earlier].length < chosen.length }
  }
}
