// A record's "Finding" and "Contradictory restrictions". They're saved when it's signed, and they
// hold only words, so that no later version of the rules or the wording can change them.
import json { Json }
import ./findings
import ./rules/review { Concern, Review }
import ./wording { TicketText }

pub data ShortTrip is Json { sentence: Text, ticket: TicketText }

pub data Summary is Json {
  headline: Text,
  points: List<Text>,
  short_trip: ShortTrip? = none,
  contradictions: List<Text>,
}

pub fn ShortTrip.of(review: Review) -> ShortTrip? {
  ticket = wording.ticket(try review.short_trip)
  ShortTrip { sentence: findings.concern(review, :short_trips), ticket }
}

pub fn Summary.of(review: Review) -> Summary {
  Summary {
    headline: findings.headline(review),
    points: points(review, review.concerns()),
    short_trip: ShortTrip.of(review),
    contradictions: review.deadlocks.map(
      deadlock => findings.deadlock(review.fare, review.today, deadlock)
    ) + review.empty_terms.map(term => findings.empty_term(review.fare, term)),
  }
}

// A record with no summary of its own was signed before some of the concerns were looked for.
pub fn Summary.of_older_record(review: Review) -> Summary {
  Summary {
    ..Summary.of(review),
    headline: findings.older_headline(review),
    points: points(review, findings.older_concerns(review)),
    short_trip: none,
  }
}

// The short weekday trip isn't among these, since it's shown with its ticket.
fn points(review: Review, raised: [Concern]) -> List<Text> {
  if review.verdict() == :blocked { return [] }
  concerns = raised
    .filter(concern => concern != :short_trips)
    .map(concern => findings.concern(review, concern))
  if review.vacation.taken == 0 { return concerns + money_points(review) }
  [findings.uptake(review.vacation, :vacation)] + concerns + money_points(review)
}

fn money_points(review: Review) -> List<Text> {
  if not review.has_passengers() { return [] }
  takings = review.takings
  [findings.gain(takings), findings.loss(takings), "{findings.net(takings.net())}."]
}
