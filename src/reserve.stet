// Works out how the unearned reserve moves in one month.
import time
import ./assessing { Assessment }
import ./earning { Usd }

pub type Movement {
  pub readonly opening: Usd = 0,
  pub readonly written: Usd = 0,
  pub readonly earned: Usd = 0,
  pub readonly closing: Usd = 0,
}
  claim @opening.units + @written.units - @earned.units == @closing.units

pub data Reserve { by_line: Map<Text, Movement>, all_lines: Movement }

// The premiums were read under a limit, so none of these sums can overflow.
pub fn add_up(assessments: [Assessment], month: time.YearMonth) -> Reserve {
  var by_line = Map<Text, Movement>(), all_lines = Movement {}
  for assessment in assessments {
    movement = movement_of(assessment, month)
    by_line.get_or_insert(assessment.policy.line, Movement {}).add(movement)
    all_lines.add(movement)
  }

  Reserve { by_line, all_lines }
}

fn movement_of(assessment: Assessment, month: time.YearMonth) -> Movement {
  ledger = assessment.ledger
  at = assessment.policy.term.first.months_until(month)
  Movement {
    opening: ledger.unearned_after(at - 1),
    written: ledger.written_in(at),
    earned: ledger.earned_in(at),
    closing: ledger.unearned_after(at),
  }
}

fn Movement.add(edit self, other: Movement) {
  @opening += other.opening
  @written += other.written
  @earned += other.earned
  @closing += other.closing
}
