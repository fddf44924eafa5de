// Gives a policy its curve and its earned amounts, and says whether a person should look at it.
import ./booking { Changes, Ledger }
import ./choosing { Choice }
import ./clashes { premiums_cover_changes }
import ./curves { Curve }
import ./disagreeing
import ./earning
import ./phrases { Mention, Phrase, PhraseList }
import ./policies { Policy }

pub type Doubt =
  | no_weight
  | little_weight
  | no_match
  | also_matches(Phrase)
  | overridden(own_curve: Curve)

pub type Assessment {
  pub readonly policy: Policy,
  pub readonly choice: Choice,
  pub readonly rival: Phrase?,  // One that disagrees, if the longest match chose the curve.
  pub readonly curve: Curve,    // The one that was used, which may not be the one chosen.
  pub readonly changes: Changes,
  pub readonly ledger: Ledger,
}
  // The amounts are the policy's own premium and changes, over its own term, by the curve shown.
  claim @changes.fit(@policy.term)
  claim @ledger == booking.book(@policy.premium, @curve, @policy.term, @changes)
  claim @ledger.earned.size == @changes.months(@policy.term)
  claim if @changes == Changes {} {
    earning.spread(@policy.premium, @curve, @policy.term) == @ledger.earned
      and @ledger.earned.sum(amount => amount.units) == @policy.premium.units
  }

  // Endorsements never take a premium of zero or more below zero.
  claim if @policy.premium >= 0 {
    @policy.premium.units + @changes.endorsements.sum(entry => entry.amount.units) >= 0
  }

  // A typed refund never takes the net premium below zero.
  claim if @changes.cancellation?.refund is some(refund) and refund < 0 {
    @ledger.written.sum(entry => entry.amount.units) >= 0
  }

  // That's the chosen curve, unless the chosen one has no weight in the term.
  claim @curve
    == if earning.has_weight(@choice.curve, @policy.term) {
      @choice.curve
    } else {
      curves.uniform()
    }

  // A policy earns by its own curve, unless an override makes it uniform.
  claim respects_own_curve(@policy, @choice, @rival)
  claim if @choice.reason is :set_by_hand { @policy.own_curve == @curve }

spec fn respects_own_curve(policy: Policy, choice: Choice, rival: Phrase?) -> Bool {
  match choice.reason {
    :set_by_hand => policy.own_curve == choice.curve and rival is none
    :overrides(_) => choice.curve == curves.uniform() and rival is none
    else => policy.own_curve is none
  }
}

pub fn assess_all(
  written: [Policy],
  changes_by_id: Map<Text, Changes>,
  phrase_list: PhraseList,
) -> List<Assessment> {
  proved require premiums_cover_changes(written, changes_by_id)
  claim result.size == written.size and every at, policy in written { result[at].policy == policy }
  claim every at, policy in written {
    result[at].changes == (changes_by_id.get(policy.id) else Changes {})
  }

  // Each choice is made from that policy's own curve and the phrases in its description, and from
  // nothing else.
  claim every at, policy in written {
    result[at].choice
      == choosing.choose_with(policy.own_curve, phrase_list.find_by_clause(policy.description))
  }

  // So is each rival, which only a longest match can have.
  claim every at, policy in written {
    result[at].rival
      == if result[at].choice.reason is :longest_match {
        disagreeing.first_phrase(
          phrase_list.find_by_clause(policy.description),
          result[at].choice.curve,
        )
      } else {
        none
      }
  }

  written.map(policy => {
    found = phrase_list.find_by_clause(policy.description)
    choice = choosing.choose_with(policy.own_curve, found)
    assess(policy, changes_by_id.get(policy.id) else Changes {}, choice, rival_of(choice, found))
  })
}

fn rival_of(choice: Choice, found: [List<Mention>]) -> Phrase? {
  if choice.reason is :longest_match { disagreeing.first_phrase(found, choice.curve) } else { none }
}

fn assess(policy: Policy, changes: Changes, choice: Choice, rival: Phrase?) -> Assessment {
  proved require changes.endorsements_are_covered(policy.premium)
  proved require changes.refund_is_covered(policy.premium)
  proved require respects_own_curve(policy, choice, rival)
  claim result.policy == policy and result.changes == changes
  claim result.choice == choice and result.rival == rival

  curve = earning.usable_curve(choice.curve, policy.term)
  ledger = booking.book(policy.premium, curve, policy.term, changes)
  Assessment { policy, choice, rival, curve, changes, ledger }
}

pub fn Assessment.is_out_of_season(self) -> Bool { @curve != @choice.curve }

// Returns the most serious reason for a person to look at the policy, if there is any.
pub fn Assessment.doubt(self) -> Doubt? {
  claim (result is some(:no_weight)) == not earning.has_weight(@choice.curve, @policy.term)
  claim (result is some(:little_weight))
    == (@policy.own_curve is none and earning.has_little_weight(@choice.curve, @policy.term))
  claim if result is some(:also_matches(phrase)) { @rival == phrase }
  claim if result is some(:no_match) { @choice.reason is :no_match }
  claim if result is some(:overridden(own)) {
    @policy.own_curve == own and @choice.reason is :overrides(_)
  }

  if @choice.reason is :set_by_hand { return none }  // It has been reviewed.
  if @policy.own_curve is some(own) and own != @curve { return :overridden(own) }
  if @is_out_of_season() { return :no_weight }
  if earning.has_little_weight(@choice.curve, @policy.term) { return :little_weight }
  if @choice.reason is :no_match { return :no_match }
  :also_matches(try @rival)
}

// Returns the policies that a person should look at, in the order they were given.
pub fn for_review(assessments: [Assessment]) -> List<Assessment> {
  // It lists the doubtful ones, once each, and no others.
  claim result == assessments.filter(assessment => is_doubtful(assessment))
  claim every assessment in assessments {
    if is_doubtful(assessment) { result.has(assessment) }
  }

  // A curve that's set by hand is never dropped without a word.
  claim every assessment in assessments {
    if assessment.policy.own_curve is some(own) {
      assessment.curve == own or result.has(assessment)
    }
  }

  assessments.filter(assessment => assessment.doubt() is not none)
}

spec fn is_doubtful(assessment: Assessment) -> Bool {
  if assessment.policy.own_curve is some(own) {
    assessment.choice.reason is :overrides(_) and own != curves.uniform()
  } else {
    assessment.choice.reason is :no_match
      or assessment.curve != assessment.choice.curve
      or earning.has_little_weight(assessment.choice.curve, assessment.policy.term)
      or assessment.rival is not none
  }
}

// Changes never alter a curve, a phrase, a reason or whether a policy is listed for review.
pub proof fn changes_alter_only_amounts(
  written: [Policy],
  one: Map<Text, Changes>,
  other: Map<Text, Changes>,
  phrase_list: PhraseList,
) {
  require premiums_cover_changes(written, one), premiums_cover_changes(written, other)
  claim if assess_all(written, one, phrase_list) returns these
      and assess_all(written, other, phrase_list) returns those {
    every at in 0..written.size {
      these[at].curve == those[at].curve
        and these[at].choice == those[at].choice
        and these[at].rival == those[at].rival
    }
  }
}

// A policy's curve, amounts and place on the review list don't depend on the other policies. So
// setting one's curve by hand changes nothing for the rest.
pub proof fn other_policies_alter_nothing(
  one: [Policy],
  other: [Policy],
  at: Size,
  changes_by_id: Map<Text, Changes>,
  phrase_list: PhraseList,
) {
  require premiums_cover_changes(one, changes_by_id), premiums_cover_changes(other, changes_by_id)
  require at < one.size, at < other.size, one[at] == other[at]
  claim if assess_all(one, changes_by_id, phrase_list) returns these
      and assess_all(other, changes_by_id, phrase_list) returns those {
    these[at] == those[at] and is_doubtful(these[at]) == is_doubtful(those[at])
  }
}
