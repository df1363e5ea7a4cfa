// Words the summary that a record keeps when it's signed.
import ../rules/desk { Desk, Signature }
import ../rules/fares { Fare }
import ../rules/record_text { ShortTrip, Summary }
import ../rules/review { Review, review }
import ./findings
import ./wording

pub fn summarize(found: Review) -> Summary {
  Summary {
    headline: findings.headline(found),
    points: findings.points(found, found.concerns()),
    short_trip: short_trip_of(found),
    contradictions: findings.contradictions(found),
  }
}

pub fn short_trip_of(found: Review) -> ShortTrip? {
  ticket = wording.ticket(try found.short_trip)
  ShortTrip { sentence: findings.concern(found, :short_trips), ticket }
}

// The desk has no words of its own, so this is how the page approves a fare.
pub fn approve_with_summary(edit desk: Desk, fare: Fare, signature: Signature) {
  claim if succeeds {
    desk.approvals.last()?.summary
      == summarize(review(fare, old desk.fares, old desk.roster.travelers, signature.on))
  }

  desk.approve(fare, signature, summarize)
}
