// Spreads a premium over the months of a policy's term.
import time
import ./curves { Curve }
import ./shares

pub type Usd = Decimal(2)

// A term has little weight if its months average less than this many basis points.
const little_weight = 200

// A run of whole months, which ends by the year 9999.
pub data Term { first: time.YearMonth, months: Int }
  where 1 <= months <= 120_001 - (first.year * 12 + first.month)

// Returns the calendar month of a policy month, where the first is 0.
pub fn Term.month(self, at: Int) -> time.YearMonth {
  require 0 <= at < @months
  claim result.year * 12 + result.month == @first.year * 12 + @first.month + at

  since_january = @first.month - 1 + at
  time.YearMonth { year: @first.year + since_january / 12, month: since_january % 12 + 1 }
}

// Returns the curve's weight for each month of the term.
fn weights_in(curve: Curve, term: Term) -> List<Int> {
  List.filled_by(term.months, at => Int(curve.weight(term.month(at).month)))
}

// An amount still has to be earned if its curve has no weight in the term, so it's then uniform.
pub fn usable_curve(curve: Curve, term: Term) -> Curve {
  claim result == if has_weight(curve, term) { curve } else { curves.uniform() }

  if has_no_weight(curve, term) { curves.uniform() } else { curve }
}

// Returns what each month of the term earns, or none if the curve gives none of them any weight.
//
// The months share the premium in proportion to their weights, so a term needn't be a year long.
// Each share is rounded toward 0. The leftover cents go to the months that lost the most by that,
// and to the earlier of two that lost the same.
pub fn spread(premium: Usd, curve: Curve, term: Term) -> List<Usd>? {
  spec weights = term_weights(curve, term)
  claim (result is not none) == has_weight(curve, term)
  claim if result is some(earned) {
    earned.size == term.months and earned.sum(amount => amount.units) == premium.units
  }

  // Each month is less than a cent from premium × its weight ÷ the term's weight.
  claim if result is some(earned) {
    every at in 0..term.months {
      (earned[at].units * weights.sum() - premium.units * weights[at]).abs() < weights.sum()
    }
  }

  // A month that's out of season earns nothing, and no month runs against the premium's sign.
  claim if result is some(earned) {
    every at in 0..term.months {
      if weights[at] == 0 { earned[at] == 0 }
    }
  }

  claim if result is some(earned) {
    every amount in earned {
      (premium >= 0 and amount >= 0) or (premium <= 0 and amount <= 0)
    }
  }

  // With the sum, this leaves just one answer. A return premium is split as a charge would be.
  claim if result is some(earned) {
    shares.follows_leftover_rule(
      earned.map(amount => amount.units.abs()),
      premium.units.abs(),
      weights,
    )
  }

  month_weights = weights_in(curve, term)
  if month_weights.sum() == 0 { return none }
  cents = shares.split(i128(premium.units).abs(), month_weights)
  cents.map(share => Usd.units(Int(if premium < 0 { -share } else { share })))
}

// Returns whether the whole term is out of season.
pub fn has_no_weight(curve: Curve, term: Term) -> Bool {
  claim result == not has_weight(curve, term)

  for at in 0..term.months {
    if curve.weight(term.month(at).month) > 0 { return false }
  }

  true
}

// Returns whether the term is nearly out of season, so that a few months would earn all of it.
pub fn has_little_weight(curve: Curve, term: Term) -> Bool {
  claim result == (has_weight(curve, term) and term_weights(curve, term).sum() < 200 * term.months)

  0 < weights_in(curve, term).sum() < little_weight * term.months
}

// Whether the curve gives any weight to some month of the term.
pub spec fn has_weight(curve: Curve, term: Term) -> Bool {
  term_weights(curve, term).any(weight => weight > 0)
}

spec fn term_weights(curve: Curve, term: Term) -> [Int] {
  range_list(0, term.months).map(at => Int(curve.weights[(term.first.month - 1 + at) % 12]))
}
