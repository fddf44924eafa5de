// Finds the mistakes that show only once all the changes are read. A later row may be a
// cancellation that rules out an earlier endorsement, or an endorsement that makes up for one.
import ./booking { Changes }
import ./earning { Usd }
import ./policies { Policy }
import ./sheet { Place }

// Where a policy's changes were read. The endorsements are in the same order as in its Changes.
pub data Places { endorsements: List<Place> = [], cancellation: Place? = none }

// Of several kinds of clash, the one that's listed first here is named.
type Kind = late_endorsement | endorsed_below_zero | refund_too_large

pub type Clash { kind: Kind, pub readonly place: Place, before_refund: Usd }

pub fn Clash.message(self) -> Text {
  match @kind {
    :late_endorsement => "the endorsement is in a later month than its policy's cancellation"
    :endorsed_below_zero =>
      "the policy's premium and endorsements come to {@before_refund}, which is below zero"
    :refund_too_large => "the refund is more than the policy's premium and endorsements, which come to {@before_refund}"
  }
}

// Returns the clash to name. Of several of one kind, that's the one whose row was read first.
// `places` is in the order of the policies.
pub fn first(written: [Policy], changes_by_id: Map<Text, Changes>, places: [Places]) -> Clash? {
  claim if result is none { premiums_cover_changes(written, changes_by_id) }

  var found = List<Clash>()
  for position, policy in written {
    changes = changes_by_id.get(policy.id) else continue
    if first_in_policy(policy.premium, changes, places[position]) is some(clash) {
      found.push(clash)
    }
  }

  found.min_by(clash => (Int(clash.kind), clash.place))
}

fn first_in_policy(premium: Usd, changes: Changes, places: Places) -> Clash? {
  before_refund = changes.before_refund(premium)
  if changes.cancellation is some(cancellation)
      and changes.endorsements.find_where(entry => entry.at > cancellation.at) is some(late) {
    return Clash { kind: :late_endorsement, place: places.endorsements[late], before_refund }
  }

  if changes.is_endorsed_below_zero(premium) {
    lowest = changes.endorsements.find_min_by(entry => entry.amount) else panic("one is negative")
    return Clash { kind: :endorsed_below_zero, place: places.endorsements[lowest], before_refund }
  }

  if changes.refund_is_too_large(premium) {
    place = places.cancellation else panic("a refund was read from a cancellation's row")
    return Clash { kind: :refund_too_large, place, before_refund }
  }

  none
}

// Whether no policy's endorsements or refund take back more premium than it has.
pub spec fn premiums_cover_changes(written: [Policy], by_id: Map<Text, Changes>) -> Bool {
  every policy in written {
    if by_id.get(policy.id) is some(changes) {
      changes.endorsements_are_covered(policy.premium) and changes.refund_is_covered(policy.premium)
    }
  }
}
