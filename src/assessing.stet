// Gives a policy its curve and its earned amounts, and says whether a person should look at it.
import ./booking { Changes, Ledger }
import ./choosing { Choice }
import ./clashes { premiums_cover_changes }
import ./curves { Curve }
import ./disagreeing
import ./earning
import ./phrases { Mention, Phrase, PhraseList }
import ./policies { Policy }

// A reason for a person to look at a policy. Each curve is the one that was set or chosen.
pub type Doubt =
  | overridden(Curve)
  | no_match
  | no_weight(Curve)
  | little_weight(Curve)
  | disagreeing_phrase(Phrase)

pub type Assessment {
  pub readonly policy: Policy,
  pub readonly choice: Choice,
  pub readonly disagreeing_phrase: Phrase?,
  pub readonly curve: Curve,  // The one that was used, which may not be the one chosen.
  pub readonly changes: Changes,
  pub readonly ledger: Ledger,
}
  // The amounts are the policy's own premium and changes, over its own term, by the curve shown.
  claim @changes.fit(@policy.term)
  claim @ledger == booking.book(@policy.premium, @curve, @policy.term, @changes)
  claim @ledger.earned.size == @changes.months(@policy.term)

  // Endorsements never take a premium of zero or more below zero.
  claim if @policy.premium >= 0 {
    @policy.premium.units + @changes.endorsements.sum(entry => entry.amount.units) >= 0
  }

  // A typed refund never takes the net premium below zero.
  claim if @changes.cancellation?.refund is some(refund) and refund < 0 {
    @ledger.written.sum(entry => entry.amount.units) >= 0
  }

  // That's the chosen curve, unless the chosen one has no weight in the term.
  claim @curve
    == if earning.has_weight(@choice.curve, @policy.term) {
      @choice.curve
    } else {
      curves.uniform()
    }

  // A policy earns by its own curve, unless an override makes it uniform.
  claim respects_own_curve(@policy, @choice)
  claim if @choice.reason is :set_by_hand { @policy.own_curve == @curve }

  // Only a longest match can have a phrase that disagrees. Only that, or a curve that's set by
  // hand, can be seasonal.
  claim fits_reason(@choice, @disagreeing_phrase)

spec fn respects_own_curve(policy: Policy, choice: Choice) -> Bool {
  match choice.reason {
    :set_by_hand => policy.own_curve == choice.curve
    :overrides(_) => policy.own_curve != curves.uniform()
    else => policy.own_curve is none
  }
}

spec fn fits_reason(choice: Choice, disagreeing_phrase: Phrase?) -> Bool {
  match choice.reason {
    :longest_match => true
    :set_by_hand => disagreeing_phrase is none
    else => disagreeing_phrase is none and choice.curve == curves.uniform()
  }
}

pub fn assess_all(
  written: [Policy],
  changes_by_id: Map<Text, Changes>,
  phrase_list: PhraseList,
) -> List<Assessment> {
  proved require premiums_cover_changes(written, changes_by_id)
  claim result.size == written.size and every at, policy in written { result[at].policy == policy }
  claim every at, policy in written {
    result[at].changes == (changes_by_id.get(policy.id) else Changes {})
  }

  // Each choice is made from that policy's own curve and the phrases in its description, and from
  // nothing else.
  claim every at, policy in written {
    result[at].choice
      == choosing.choose_with(policy.own_curve, phrase_list.find_by_clause(policy.description))
  }

  // So is each phrase that disagrees, which only a longest match can have.
  claim every at, policy in written {
    result[at].disagreeing_phrase
      == if result[at].choice.reason is :longest_match {
        disagreeing.first_phrase(
          phrase_list.find_by_clause(policy.description),
          result[at].choice.curve,
        )
      } else {
        none
      }
  }

  written.map(policy => {
    found = phrase_list.find_by_clause(policy.description)
    choice = choosing.choose_with(policy.own_curve, found)
    changes = changes_by_id.get(policy.id) else Changes {}
    assess(policy, changes, choice, phrase_disagreeing_with(choice, found))
  })
}

fn phrase_disagreeing_with(choice: Choice, found: [List<Mention>]) -> Phrase? {
  if choice.reason is :longest_match { disagreeing.first_phrase(found, choice.curve) } else { none }
}

fn assess(
  policy: Policy,
  changes: Changes,
  choice: Choice,
  disagreeing_phrase: Phrase?,
) -> Assessment {
  proved require changes.endorsements_are_covered(policy.premium)
  proved require changes.refund_is_covered(policy.premium)
  proved require respects_own_curve(policy, choice), fits_reason(choice, disagreeing_phrase)
  claim result.policy == policy and result.changes == changes
  claim result.choice == choice and result.disagreeing_phrase == disagreeing_phrase

  curve = earning.usable_curve(choice.curve, policy.term)
  ledger = booking.book(policy.premium, curve, policy.term, changes)
  Assessment { policy, choice, disagreeing_phrase, curve, changes, ledger }
}

// Returns the most serious reason for a person to look at the policy, if there is any.
fn Assessment.doubt(self) -> Doubt? {
  claim (result is some(:no_weight(_))) == not earning.has_weight(@choice.curve, @policy.term)
  claim (result is some(:little_weight(_)))
    == (@policy.own_curve is none and earning.has_little_weight(@choice.curve, @policy.term))
  claim if result is some(:no_weight(curve) | :little_weight(curve)) { curve == @choice.curve }
  claim if result is some(:disagreeing_phrase(phrase)) { @disagreeing_phrase == phrase }
  claim if result is some(:no_match) { @choice.reason is :no_match }
  claim if result is some(:overridden(own)) {
    @policy.own_curve == own and @choice.reason is :overrides(_)
  }

  match @choice.reason {
    :set_by_hand => none  // A person has already looked at it.
    :overrides(_) => @policy.own_curve.map(curve => Doubt.overridden(curve))
    :only_negation => none
    :no_match => :no_match
    :longest_match => @doubt_about_longest_match()
  }
}

fn Assessment.doubt_about_longest_match(self) -> Doubt? {
  if earning.has_no_weight(@choice.curve, @policy.term) { return :no_weight(@choice.curve) }
  if earning.has_little_weight(@choice.curve, @policy.term) { return :little_weight(@choice.curve) }
  :disagreeing_phrase(try @disagreeing_phrase)
}

// A policy on the review list, and why it's there.
pub data Listing { assessment: read Assessment, doubt: Doubt }

// Returns the policies that a person should look at, in the order they were given.
pub fn for_review(assessments: [Assessment]) -> List<Listing> {
  spec listed = result.map(listing => listing.assessment)

  // It lists the doubtful ones, once each and with their own doubts, and no others.
  claim listed == assessments.filter(assessment => is_doubtful(assessment))
  claim every listing in result { listing.assessment.doubt() == listing.doubt }

  // A curve that's set by hand is never dropped without a word.
  claim every assessment in assessments {
    if assessment.policy.own_curve is some(own) {
      assessment.curve == own or listed.has(assessment)
    }
  }

  var listings = List<Listing>()
  for done, assessment in assessments {
    invariant listings.map(listing => listing.assessment)
      == assessments[..done].filter(each => is_doubtful(each))

    if assessment.doubt() is some(doubt) { listings.push(Listing { assessment, doubt }) }
  }

  listings
}

spec fn is_doubtful(assessment: Assessment) -> Bool {
  if assessment.policy.own_curve is some(own) {
    assessment.choice.reason is :overrides(_) and own != curves.uniform()
  } else {
    assessment.choice.reason is :no_match
      or assessment.curve != assessment.choice.curve
      or earning.has_little_weight(assessment.choice.curve, assessment.policy.term)
      or assessment.disagreeing_phrase is not none
  }
}

// Changes never alter a curve, a phrase, a reason or whether a policy is listed for review.
pub proof fn changes_alter_only_amounts(
  written: [Policy],
  one: Map<Text, Changes>,
  other: Map<Text, Changes>,
  phrase_list: PhraseList,
) {
  require premiums_cover_changes(written, one), premiums_cover_changes(written, other)
  claim if assess_all(written, one, phrase_list) returns these
      and assess_all(written, other, phrase_list) returns those {
    every at in 0..written.size {
      these[at].curve == those[at].curve
        and these[at].choice == those[at].choice
        and these[at].disagreeing_phrase == those[at].disagreeing_phrase
    }
  }
}

// A policy's curve, amounts and place on the review list don't depend on the other policies. So
// setting one's curve by hand changes nothing for the rest.
pub proof fn other_policies_alter_nothing(
  one: [Policy],
  other: [Policy],
  at: Size,
  changes_by_id: Map<Text, Changes>,
  phrase_list: PhraseList,
) {
  require premiums_cover_changes(one, changes_by_id), premiums_cover_changes(other, changes_by_id)
  require at < one.size, at < other.size, one[at] == other[at]
  claim if assess_all(one, changes_by_id, phrase_list) returns these
      and assess_all(other, changes_by_id, phrase_list) returns those {
    these[at] == those[at] and is_doubtful(these[at]) == is_doubtful(those[at])
  }
}
