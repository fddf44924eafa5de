// Chooses a policy's curve from the phrases in its description, and any that was set by hand.
import ./curves { Curve }
import ./phrases { Mention, Phrase }

pub type Reason =
  | longest_match
  | overrides(seasonal: Phrase)
  | only_negation
  | no_match
  | set_by_hand

pub data Choice {
  curve: Curve,
  phrase: Phrase?,  // The one that chose the curve.
  reason: Reason,
}

// A curve that was set by hand comes before whatever the phrases choose, with one exception: a
// negating phrase beside a seasonal one always makes a policy uniform.
pub fn choose_with(own_curve: Curve?, clauses: [List<Mention>]) -> Choice {
  spec is_overridden = any clause in clauses { has_both(clause) }
  claim if own_curve is none {
    result == choose(clauses) and result.reason is not :set_by_hand
  }

  claim if own_curve is some(curve) {
    if is_overridden and curve != curves.uniform() {
      result == choose(clauses) and result.reason is :overrides(_)
    } else {
      result == Choice { curve, phrase: none, reason: :set_by_hand }
    }
  }

  // Nothing that's set by hand gets past an override.
  claim if is_overridden { result.curve == curves.uniform() }

  by_phrases = choose(clauses)
  curve = own_curve else return by_phrases
  if by_phrases.reason is :overrides(_) and curve != curves.uniform() { return by_phrases }
  Choice { curve, phrase: none, reason: :set_by_hand }
}

// `clauses` has the phrases that were found in each clause. Where phrases tie, the first one wins.
pub fn choose(clauses: [List<Mention>]) -> Choice {
  spec is_overridden = any clause in clauses { has_both(clause) }
  spec has_risk = any clause in clauses {
    any mention in clause { mention.phrase.meaning is :risk(_) }
  }

  // A negation that isn't denied wins beside a seasonal phrase, whatever else was found and however
  // long it is.
  claim if is_overridden {
    result.curve == curves.uniform()
      and result.phrase is some(chosen)
      and chosen.meaning is :negating
  }

  // Otherwise the longest risk phrase chooses the curve.
  claim if has_risk and not is_overridden {
    result.phrase is some(chosen)
      and chosen.meaning == :risk(result.curve)
      and every clause in clauses {
        every mention in clause {
          mention.phrase.meaning is :negating or mention.phrase.length <= chosen.length
        }
      }
  }

  claim if not has_risk { result.curve == curves.uniform() }
  claim (result.reason is :no_match) == every clause in clauses {
    every mention in clause { mention.is_denied }
  }

  // The choice never rests on a phrase that wasn't found, or was denied.
  claim if result.phrase is some(chosen) {
    any clause in clauses {
      any mention in clause { mention.phrase == chosen and not mention.is_denied }
    }
  }

  // The reason says which of those rules applied.
  claim (result.reason is :overrides(_)) == is_overridden
  claim (result.reason is :longest_match) == (has_risk and not is_overridden)
  claim (result.phrase is none) == (result.reason is :no_match)

  // An override names two phrases of one clause, which is the first to have both: its first
  // negating phrase that isn't denied, and its longest seasonal one.
  claim if result.reason is :overrides(seasonal) {
    clauses.find_where(clause => has_both(clause)) is some(at)
      and result.phrase == clauses[at].first_where(mention => has_negation(mention))?.phrase
      and is_first_longest(seasonal, clauses[at].filter(mention => has_season(mention)))
  }

  // Of risk phrases that are as long, the first is chosen, and so is the first of lone negations.
  spec all_found = clauses.flat_map(clause => clause)
  claim if result.reason is :longest_match {
    result.phrase is some(chosen)
      and is_first_longest(chosen, all_found.filter(mention => mention.phrase.meaning is :risk(_)))
  }

  claim if result.reason is :only_negation {
    result.phrase == all_found.first_where(mention => has_negation(mention))?.phrase
  }

  for clause in clauses {
    negation = clause.first_where(negates)?.phrase else continue
    seasonal = clause.filter(is_seasonal).max_by(length)?.phrase else continue
    return Choice { curve: curves.uniform(), phrase: negation, reason: :overrides(seasonal) }
  }

  found = clauses.flat_map(clause => clause)
  risks = found.filter(mention => mention.phrase.meaning is :risk(_))
  if risks.max_by(length)?.phrase is some(longest) and longest.meaning is :risk(curve) {
    return Choice { curve, phrase: longest, reason: :longest_match }
  }

  phrase = found.first_where(negates)?.phrase
  reason: Reason = if phrase is none { :no_match } else { :only_negation }
  Choice { curve: curves.uniform(), phrase, reason }
}

fn length(mention: Mention) -> Size { mention.phrase.length }

fn negates(mention: Mention) -> Bool {
  mention.phrase.meaning is :negating and not mention.is_denied
}

fn is_seasonal(mention: Mention) -> Bool {
  mention.phrase.meaning is :risk(curve) and curve != curves.uniform()
}

// Whether a clause has both a negating phrase that isn't denied and a seasonal one.
spec fn has_both(clause: [Mention]) -> Bool {
  (any mention in clause { has_negation(mention) })
    and any mention in clause { has_season(mention) }
}

spec fn has_negation(mention: Mention) -> Bool {
  mention.phrase.meaning is :negating and not mention.is_denied
}

spec fn has_season(mention: Mention) -> Bool {
  mention.phrase.meaning is :risk(curve) and curve != curves.uniform()
}

// Whether `chosen` is one of the candidates, none is longer, and all those before it are shorter.
spec fn is_first_longest(chosen: Phrase, candidates: [Mention]) -> Bool {
  any at, candidate in candidates {
    candidate.phrase == chosen
      and (every other in candidates { other.phrase.length <= chosen.length })
      and every earlier in 0..at { candidates[earlier].phrase.length < chosen.length }
  }
}
