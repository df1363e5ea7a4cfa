// Says whether the fares on sale still have the terms that their records were signed with.
import ./days { Span, Trip }
import ./desk { Desk }
import ./fares { Fare }
import ./rulebook { satisfies }

pub table FareMark | title: Str {
  approved         | "Approved"
  changed          | "Changed since approval"
}

pub table RecordMark | title: Str {
  unchanged          | "Unchanged"
  changed            | "Changed"
  withdrawn          | "Withdrawn"
}

// The two differ at most in their names, and in how they list the same blackouts.
spec fn is_as_signed(listed: Fare, signed: Fare) -> Bool {
  listed.code == signed.code
    and listed.kind == signed.kind
    and listed.price == signed.price
    and listed.season == signed.season
    and (every span: Span { listed.blackouts.has(span) == signed.blackouts.has(span) })
    and listed.out_days == signed.out_days
    and listed.home_days == signed.home_days
    and listed.advance_days == signed.advance_days
    and listed.stay == signed.stay
    and listed.refund == signed.refund
}

// A fare that was never approved here has no mark.
pub fn fare_mark(desk: Desk, listed: Fare) -> FareMark? {
  claim (result == :approved)
    == any approval in desk.approvals { is_as_signed(listed, approval.fare) }
  claim (result is none) == every approval in desk.approvals { approval.fare.code != listed.code }

  records = desk.approvals.filter(approval => approval.fare.code == listed.code)
  if records.is_empty() { return none }
  if records.any(approval => has_same_terms(listed, approval.fare)) { :approved } else { :changed }
}

pub fn record_mark(desk: Desk, signed: Fare) -> RecordMark {
  claim (result == :unchanged) == any listed in desk.fares { is_as_signed(listed, signed) }
  claim (result == :withdrawn) == every listed in desk.fares { listed.code != signed.code }

  listed = desk.fares.first_where(fare => fare.code == signed.code) else return :withdrawn
  if has_same_terms(listed, signed) { :unchanged } else { :changed }
}

// A blackout that's removed and added again moves to the end of the list, so order doesn't count.
fn has_same_terms(fare: Fare, other: Fare) -> Bool {
  Fare { ..fare.unlabeled(), blackouts: other.blackouts } == other.unlabeled()
    and fare.blackouts.all(span => other.blackouts.has(span))
    and other.blackouts.all(span => fare.blackouts.has(span))
}

// Whatever is marked as approved sells the very trips that a signed fare did, at the signed price.
pub proof fn approved_sells_what_was_signed(desk: Desk, listed: Fare) {
  require fare_mark(desk, listed) == :approved
  claim any approval in desk.approvals {
    approval.fare.price == listed.price and every trip: Trip {
      satisfies(trip, :single(listed)) == satisfies(trip, :single(approval.fare))
    }
  }
}
