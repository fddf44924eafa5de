// Adds up what the policies earn in each calendar month.
import time
import ./assessing { Assessment }
import ./earning { Usd }

// The amounts are Decimals, and not a vector of floats, so that sums are exact.
pub type Calendar { pub readonly years: Map<time.Year, [Usd; 12]> = Map() }

pub data Totals { by_line: Map<Text, Calendar>, all_lines: Calendar }

// The premiums were read under a limit, so none of these sums can overflow.
pub fn add_up(assessments: [Assessment]) -> Totals {
  // Each month of each line holds just what that line's policies earn in it.
  claim every line: Text, month: time.YearMonth {
    line_cents(result.by_line, line, month) == assessments.sum(assessment => {
      if assessment.policy.line == line { earned_in(assessment, month) } else { 0 }
    })
  }

  claim every month: time.YearMonth {
    result.all_lines.cents(month) == assessments.sum(assessment => earned_in(assessment, month))
  }

  // No cent of the net premium is lost or counted twice.
  spec written = assessments.sum(assessment => net_cents(assessment))
  claim result.by_line.values().sum(calendar => calendar.all_cents()) == written
  claim result.all_lines.all_cents() == written

  var by_line = Map<Text, Calendar>(), all_lines = Calendar {}
  for assessment in assessments {
    by_line.get_or_insert(assessment.policy.line, Calendar {}).add_policy(assessment)
    all_lines.add_policy(assessment)
  }

  Totals { by_line, all_lines }
}

fn Calendar.add_policy(edit self, assessment: Assessment) {
  claim every month: time.YearMonth {
    @cents(month) == (old self).cents(month) + earned_in(assessment, month)
  }

  claim @all_cents() == (old self).all_cents() + net_cents(assessment)

  for at, amount in assessment.ledger.earned {
    invariant every month: time.YearMonth {
      @cents(month)
        == (old self).cents(month)
          + if months_after_start(assessment, month) < at {
            earned_in(assessment, month)
          } else {
            0
          }
    }

    @add(assessment.policy.term.month(at), amount)
  }
}

fn Calendar.add(edit self, month: time.YearMonth, amount: Usd) {
  claim every other: time.YearMonth {
    @cents(other) == (old self).cents(other) + if other == month { amount.units } else { 0 }
  }

  claim @all_cents() == (old self).all_cents() + amount.units

  edit amounts = @years.get_or_insert(month.year, [0; 12])
  amounts[month.month - 1] += amount
}

spec fn Calendar.cents(self, month: time.YearMonth) -> Int {
  if @years.get(month.year) is some(amounts) { amounts[month.month - 1].units } else { 0 }
}

spec fn Calendar.all_cents(self) -> Int {
  @years.values().sum(amounts => amounts.sum(amount => amount.units))
}

spec fn line_cents(by_line: Map<Text, Calendar>, line: Text, month: time.YearMonth) -> Int {
  if by_line.get(line) is some(calendar) { calendar.cents(month) } else { 0 }
}

spec fn net_cents(assessment: Assessment) -> Int {
  assessment.ledger.written.sum(entry => entry.amount.units)
}

// The cents that a policy earns in a calendar month.
pub spec fn earned_in(assessment: Assessment, month: time.YearMonth) -> Int {
  at = months_after_start(assessment, month)
  if 0 <= at < assessment.ledger.earned.size { assessment.ledger.earned[at].units } else { 0 }
}

pub spec fn months_after_start(assessment: Assessment, month: time.YearMonth) -> Int {
  first = assessment.policy.term.first
  (month.year - first.year) * 12 + month.month - first.month
}
