// Works out how the unearned reserve moves in one month.
import time
import ./assessing { Assessment }
import ./earning { Usd }
import ./totals

pub type Movement {
  pub readonly opening: Usd = 0,
  pub readonly written: Usd = 0,
  pub readonly earned: Usd = 0,
  pub readonly closing: Usd = 0,
}
  claim @opening.units + @written.units - @earned.units == @closing.units

pub data Reserve { by_line: Map<Text, Movement>, all_lines: Movement }

// The premiums were read under a limit, so none of these sums can overflow.
pub fn add_up(assessments: [Assessment], month: time.YearMonth) -> Reserve {
  // Each line of business has a movement, which is that of its own policies.
  claim every line: Text {
    result.by_line.has(line) == assessments.any(assessment => assessment.policy.line == line)
  }

  claim every line, movement in result.by_line {
    is_sum_of(movement, assessments.filter(assessment => assessment.policy.line == line), month)
  }

  claim is_sum_of(result.all_lines, assessments, month)

  // Nothing is left in reserve once all of a line's policies have ended.
  claim every line, movement in result.by_line {
    if assessments.all(
      assessment => assessment.policy.line != line or has_ended(assessment, month)
    ) {
      movement.closing == 0
    }
  }

  claim if assessments.all(assessment => has_ended(assessment, month)) {
    result.all_lines.closing == 0
  }

  var by_line = Map<Text, Movement>(), all_lines = Movement {}
  for done, assessment in assessments {
    invariant is_sum_of(all_lines, assessments[..done], month)
    invariant every line: Text {
      by_line.has(line) == assessments[..done].any(each => each.policy.line == line)
    }

    invariant every line: Text {
      is_sum_of(
        by_line.get(line) else Movement {},
        assessments[..done].filter(each => each.policy.line == line),
        month,
      )
    }

    invariant every line, movement in by_line {
      if assessments.all(each => each.policy.line != line or has_ended(each, month)) {
        movement.closing == 0
      }
    }

    invariant if assessments.all(each => has_ended(each, month)) { all_lines.closing == 0 }

    movement = movement_of(assessment, month)
    by_line.get_or_insert(assessment.policy.line, Movement {}).add(movement)
    all_lines.add(movement)
  }

  Reserve { by_line, all_lines }
}

fn movement_of(assessment: Assessment, month: time.YearMonth) -> Movement {
  spec months = totals.months_after_start(assessment, month)
  claim result.opening.units == assessment.ledger.cents_held_after(months - 1)
  claim result.written.units == assessment.ledger.cents_written_in(months)
  claim result.earned.units == totals.earned_in(assessment, month)
  claim result.closing.units == assessment.ledger.cents_held_after(months)
  claim if has_ended(assessment, month) { result.closing == 0 }

  ledger = assessment.ledger
  at = assessment.policy.term.first.months_until(month)
  Movement {
    opening: ledger.unearned_after(at - 1),
    written: ledger.written_in(at),
    earned: ledger.earned_in(at),
    closing: ledger.unearned_after(at),
  }
}

fn Movement.add(edit self, other: Movement) {
  @opening += other.opening
  @written += other.written
  @earned += other.earned
  @closing += other.closing
}

spec fn is_sum_of(movement: Movement, policies: [Assessment], month: time.YearMonth) -> Bool {
  movement.opening.units == policies.sum(
    each => each.ledger.cents_held_after(totals.months_after_start(each, month) - 1)
  )
    and movement.written.units
      == policies.sum(each => each.ledger.cents_written_in(totals.months_after_start(each, month)))
    and movement.earned.units == policies.sum(each => totals.earned_in(each, month))
    and movement.closing.units
      == policies.sum(each => each.ledger.cents_held_after(totals.months_after_start(each, month)))
}

// Whether the policy's term, or its cancellation, ends it by the end of the month.
spec fn has_ended(assessment: Assessment, month: time.YearMonth) -> Bool {
  at = totals.months_after_start(assessment, month)
  at >= assessment.policy.term.months - 1
    or (assessment.changes.cancellation is some(cancellation) and at >= cancellation.at)
}
