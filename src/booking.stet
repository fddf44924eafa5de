// Works out what a policy writes and earns in each of its months, with its changes.
import ./curves { Curve }
import ./earning { Term, Usd }

// An amount that's written in a policy month, where the first is 0.
pub data Entry { at: Size, amount: Usd }

// A refund of none stands for all that's unearned.
pub data Cancellation { at: Size, refund: Usd? }

pub data Changes { endorsements: List<Entry> = [], cancellation: Cancellation? = none }

// Returns how many months the policy runs for.
pub fn Changes.months(self, term: Term) -> Int {
  if @cancellation is some(cancellation) { cancellation.at + 1 } else { term.months }
}

// Whether each change is in one of the term's months, and no endorsement follows the cancellation.
pub fn Changes.fit(self, term: Term) -> Bool {
  @months(term) <= term.months and @endorsements.all(entry => entry.at < @months(term))
}

// Returns the policy's premium and all its endorsements together.
pub fn Changes.before_refund(self, premium: Usd) -> Usd {
  premium + @endorsements.sum(entry => entry.amount)
}

// A return premium is already below zero, so its endorsements have no limit.
pub fn Changes.is_endorsed_below_zero(self, premium: Usd) -> Bool {
  claim result == not @endorsements_are_covered(premium)

  premium >= 0 and @before_refund(premium) < 0
}

pub spec fn Changes.endorsements_are_covered(self, premium: Usd) -> Bool {
  premium < 0 or premium.units + @endorsements.sum(entry => entry.amount.units) >= 0
}

// A refund that's zero or left empty is never too large, even on a return premium.
pub fn Changes.refund_is_too_large(self, premium: Usd) -> Bool {
  claim result == not @refund_is_covered(premium)

  @cancellation?.refund is some(refund) and refund < 0 and @before_refund(premium) + refund < 0
}

pub spec fn Changes.refund_is_covered(self, premium: Usd) -> Bool {
  if @cancellation?.refund is some(refund) and refund < 0 {
    -refund.units <= premium.units + @endorsements.sum(entry => entry.amount.units)
  } else {
    true
  }
}

pub type Ledger {
  pub readonly written: List<Entry>,  // The policy's premium, its endorsements and its refund.
  pub readonly earned: List<Usd>,     // By policy month.
}
  // What a policy earns adds up to its net premium.
  claim @earned.sum(amount => amount.units) == @written.sum(entry => entry.amount.units)
  claim every entry in @written { entry.at < @earned.size }

pub fn Ledger.net_premium(self) -> Usd {
  claim result.units == @earned.sum(amount => amount.units)

  @written.sum(entry => entry.amount)
}

// These three take any policy month, even one before the policy starts or after it ends.
pub fn Ledger.written_in(self, at: Int) -> Usd {
  claim result.units == @cents_written_in(at)

  @written.sum(entry => if entry.at == at { entry.amount } else { 0 })
}

pub fn Ledger.earned_in(self, at: Int) -> Usd {
  claim result.units == @cents_earned_in(at)

  if 0 <= at < @earned.size { @earned[at] } else { 0 }
}

pub fn Ledger.unearned_after(self, at: Int) -> Usd {
  claim result.units == @cents_held_after(at)

  if at < 0 { return 0 }
  written = @written.sum(entry => if entry.at <= at { entry.amount } else { 0 })
  written - @earned.first_items(at + 1).sum()
}

pub spec fn Ledger.cents_written_in(self, at: Int) -> Int {
  @written.sum(entry => if entry.at == at { entry.amount.units } else { 0 })
}

pub spec fn Ledger.cents_earned_in(self, at: Int) -> Int {
  if 0 <= at < @earned.size { @earned[at].units } else { 0 }
}

// All that's written up to the month's end, less all that's earned by then.
pub spec fn Ledger.cents_held_after(self, at: Int) -> Int {
  @written.sum(entry => if entry.at <= at { entry.amount.units } else { 0 })
    - @earned[..(at + 1).clamp(0, @earned.size)].sum(amount => amount.units)
}

// The premiums were read under a limit, so none of these sums can overflow.
pub fn book(premium: Usd, curve: Curve, term: Term, changes: Changes) -> Ledger {
  require changes.fit(term)
  spec entries = [Entry { at: 0, amount: premium }] + changes.endorsements

  // Until any cancellation, a month earns its share of the premium and of each endorsement.
  claim every at in 0..(changes.cancellation?.at else term.months) {
    result.earned[at].units == entries.sum(entry => share(entry, curve, term, at))
  }

  claim if changes.cancellation is none {
    result.written == entries and result.earned.size == term.months
  }

  // A cancellation's month is the last. It earns what's unearned and not refunded.
  claim if changes.cancellation is some(cancellation) {
    result.earned.size == cancellation.at + 1
      and result.written.size == entries.size + 1
      and result.written[..entries.size] == entries
      and result.written[entries.size].at == cancellation.at
      and if cancellation.refund is some(refund) {
        result.written[entries.size].amount == refund
      } else {
        result.earned[cancellation.at] == 0
      }
  }

  first = Entry { at: 0, amount: premium }
  var ledger = Ledger { written: [first], earned: spread(first, curve, term) }
  for done, entry in changes.endorsements {
    invariant ledger.written == [first] + changes.endorsements[..done]
      and ledger.earned.size == term.months
    invariant every at in 0..term.months {
      ledger.earned[at].units == ledger.written.sum(each => share(each, curve, term, at))
    }

    ledger.endorse(entry, spread(entry, curve, term))
  }

  if changes.cancellation is some(cancellation) { ledger.cancel(cancellation) }
  ledger
}

// The cents of an entry that a policy month earns, if the policy isn't canceled by then.
spec fn share(entry: Entry, curve: Curve, term: Term, at: Int) -> Int {
  if entry.at <= at < term.months { known_share(entry, curve, term, at) else 0 } else { 0 }
}

// This is never none. As an optional, claims can add it up without proving that `spread` returns.
fn known_share(entry: Entry, curve: Curve, term: Term, at: Int) -> Int? {
  spread(entry, curve, term)[at - entry.at].units
}

// Returns what an entry earns in each month from its own to the end of the term.
fn spread(entry: Entry, curve: Curve, term: Term) -> List<Usd> {
  require entry.at < term.months
  claim result.size == term.months - entry.at
  claim result.sum(amount => amount.units) == entry.amount.units

  // It's spread by the usual rules, and by the uniform curve only if its own has no weight left.
  claim every left: Term {
    if left.first == term.month(entry.at) and left.months == term.months - entry.at {
      earning.spread(
        entry.amount,
        if earning.has_weight(curve, left) { curve } else { curves.uniform() },
        left,
      ) == result
    }
  }

  rest = Term { first: term.month(entry.at), months: term.months - entry.at }
  earning.spread(entry.amount, earning.usable_curve(curve, rest), rest)
    else panic("a usable curve has weight in the term")
}

fn Ledger.endorse(edit self, entry: Entry, shares: [Usd]) {
  proved require shares.size > 0, entry.at + shares.size == @earned.size
  proved require shares.sum(amount => amount.units) == entry.amount.units
  claim @written == old @written + [entry] and @earned.size == (old @earned).size
  claim every at, amount in @earned {
    amount.units
      == (old @earned)[at].units + if at < entry.at { 0 } else { shares[at - entry.at].units }
  }

  for offset, amount in shares { @earned[entry.at + offset] += amount }
  @written.push(entry)
}

fn Ledger.cancel(edit self, cancellation: Cancellation) {
  proved require cancellation.at < @earned.size,
    every entry in @written { entry.at <= cancellation.at }

  unearned = @earned.split_off(cancellation.at).sum()
  refund = cancellation.refund else -unearned
  @earned.push(unearned + refund)
  @written.push(Entry { at: cancellation.at, amount: refund })
}

// A month's figures depend only on the changes of that month and the earlier ones. So no later
// change, wherever it's put in the file, alters a cent of a month that was closed.
pub proof fn later_changes_alter_nothing(
  premium: Usd,
  curve: Curve,
  term: Term,
  one: Changes,
  other: Changes,
  this: Ledger,
  that: Ledger,
  at: Int,
) {
  require one.fit(term), this == book(premium, curve, term, one)
  require other.fit(term), that == book(premium, curve, term, other)
  require one.endorsed_by(at) == other.endorsed_by(at)
  require one.canceled_by(at) == other.canceled_by(at)
  claim this.cents_written_in(at) == that.cents_written_in(at)
  claim this.cents_earned_in(at) == that.cents_earned_in(at)
  claim this.cents_held_after(at) == that.cents_held_after(at)

  if one.canceled_by(at) is none {
    known_by_then(premium, curve, term, one, this, at)
    known_by_then(premium, curve, term, other, that, at)
    spec months = (at + 1).clamp(0, term.months)
    prove every month in 0..months { this.earned[month].units == that.earned[month].units }
  } else {
    // No change can follow a cancellation.
    prove one.endorsed_by(at) == one.endorsements and other.endorsed_by(at) == other.endorsements
  }
}

// Until a policy is canceled, its figures come from the endorsements so far.
proof fn known_by_then(
  premium: Usd,
  curve: Curve,
  term: Term,
  changes: Changes,
  ledger: Ledger,
  at: Int,
) {
  require changes.fit(term), ledger == book(premium, curve, term, changes)
  require changes.canceled_by(at) is none

  spec first = Entry { at: 0, amount: premium }
  spec known = changes.endorsed_by(at)
  claim (at + 1).clamp(0, ledger.earned.size) == (at + 1).clamp(0, term.months)
  claim every month in 0..(at + 1).clamp(0, term.months) {
    ledger.earned[month].units
      == share(first, curve, term, month) + known.sum(entry => share(entry, curve, term, month))
  } by {
    filter_sum(
      changes.endorsements,
      entry => entry.at <= at,
      entry => share(entry, curve, term, month),
    )
  }

  claim ledger.cents_written_in(at)
    == (if at == 0 { premium.units } else { 0 })
      + known.sum(entry => if entry.at == at { entry.amount.units } else { 0 })
  claim ledger.written.sum(entry => if entry.at <= at { entry.amount.units } else { 0 })
    == (if at >= 0 { premium.units } else { 0 }) + known.sum(entry => entry.amount.units)

  if changes.cancellation is not none {
    prove ledger.written
      == [first] + changes.endorsements + [ledger.written[changes.endorsements.size + 1]]
  }
}

spec fn Changes.endorsed_by(self, at: Int) -> [Entry] {
  @endorsements.filter(entry => entry.at <= at)
}

spec fn Changes.canceled_by(self, at: Int) -> Cancellation? {
  if @cancellation is some(cancellation) and cancellation.at <= at { cancellation } else { none }
}
