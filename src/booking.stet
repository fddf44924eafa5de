// Works out what a policy writes and earns in each of its months, with its changes.
import ./curves { Curve }
import ./earning { Term, Usd }

// An amount that's written in a policy month, where the first is 0.
pub data Entry { at: Size, amount: Usd }

// A refund of none stands for all that's unearned.
pub data Cancellation { at: Size, refund: Usd? }

pub data Changes { endorsements: List<Entry> = [], cancellation: Cancellation? = none }

// Returns how many months the policy runs for.
pub fn Changes.months(self, term: Term) -> Int {
  if @cancellation is some(cancellation) { cancellation.at + 1 } else { term.months }
}

// Whether each change is in one of the term's months, and no endorsement follows the cancellation.
pub fn Changes.fit(self, term: Term) -> Bool {
  @months(term) <= term.months and @endorsements.all(entry => entry.at < @months(term))
}

pub type Ledger {
  pub readonly written: List<Entry>,  // The policy's premium, its endorsements and its refund.
  pub readonly earned: List<Usd>,     // By policy month.
}
  // What a policy earns adds up to its net premium.
  claim @earned.sum(amount => amount.units) == @written.sum(entry => entry.amount.units)
  claim every entry in @written { entry.at < @earned.size }

pub fn Ledger.net_premium(self) -> Usd {
  claim result.units == @earned.sum(amount => amount.units)

  @written.sum(entry => entry.amount)
}

// These three take any policy month, even one before the policy starts or after it ends.
pub fn Ledger.written_in(self, at: Int) -> Usd {
  @written.sum(entry => if entry.at == at { entry.amount } else { 0 })
}

pub fn Ledger.earned_in(self, at: Int) -> Usd {
  if 0 <= at < @earned.size { @earned[at] } else { 0 }
}

pub fn Ledger.unearned_after(self, at: Int) -> Usd {
  if at < 0 { return 0 }
  written = @written.sum(entry => if entry.at <= at { entry.amount } else { 0 })
  written - @earned.first_items(at + 1).sum()
}

// The premiums were read under a limit, so none of these sums can overflow.
pub fn book(premium: Usd, curve: Curve, term: Term, changes: Changes) -> Ledger {
  require changes.fit(term)

  first = Entry { at: 0, amount: premium }
  var ledger = Ledger { written: [first], earned: spread(first, curve, term) }
  for entry in changes.endorsements { ledger.endorse(entry, spread(entry, curve, term)) }
  if changes.cancellation is some(cancellation) { ledger.cancel(cancellation) }
  ledger
}

// Returns what an entry earns in each month from its own to the end of the term.
fn spread(entry: Entry, curve: Curve, term: Term) -> List<Usd> {
  require entry.at < term.months

  rest = Term { first: term.month(entry.at), months: term.months - entry.at }
  earning.spread(entry.amount, earning.usable_curve(curve, rest), rest)
    else panic("a usable curve has weight in the term")
}

fn Ledger.endorse(edit self, entry: Entry, shares: [Usd]) {
  for offset, share in shares { @earned[entry.at + offset] += share }
  @written.push(entry)
}

fn Ledger.cancel(edit self, cancellation: Cancellation) {
  unearned = @earned.split_off(cancellation.at).sum()
  refund = cancellation.refund else -unearned
  @earned.push(unearned + refund)
  @written.push(Entry { at: cancellation.at, amount: refund })
}
