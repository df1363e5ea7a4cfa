// A record's "Finding" and "Contradictory restrictions". They're saved when it's signed, and they
// hold only words, so that no later version of the rules or the wording can change them.
import json { Json }
import ./findings
import ../rules/review { Review }
import ./wording { TicketText }

pub data ShortTrip is Json { sentence: Text, ticket: TicketText }

pub data Summary is Json {
  headline: Text,
  points: List<Text>,
  short_trip: ShortTrip? = none,
  contradictions: List<Text>,
}

pub fn ShortTrip.of(review: Review) -> ShortTrip? {
  ticket = wording.ticket(try review.short_trip)
  ShortTrip { sentence: findings.concern(review, :short_trips), ticket }
}

pub fn Summary.of(review: Review) -> Summary {
  Summary {
    headline: findings.headline(review),
    points: findings.points(review, review.concerns()),
    short_trip: ShortTrip.of(review),
    contradictions: findings.contradictions(review),
  }
}
