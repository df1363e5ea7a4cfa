// A record's "Finding" and "Contradictory restrictions". They're saved when it's signed, and they
// hold only words, so that no later version of the rules or the wording can change them.
import json { Json }
import ./findings
import ./rules/review { Review }

pub data Summary is Json { headline: Text, points: List<Text>, contradictions: List<Text> }

pub fn Summary.of(review: Review) -> Summary {
  Summary {
    headline: findings.headline(review),
    points: points(review),
    contradictions: review.deadlocks.map(
      deadlock => findings.deadlock(review.fare, review.today, deadlock)
    ) + review.empty_terms.map(term => findings.empty_term(review.fare, term)),
  }
}

fn points(review: Review) -> List<Text> {
  if review.verdict() == :blocked { return [] }
  concerns = review.concerns().map(concern => findings.concern(review, concern))
  if review.vacation.taken == 0 { return concerns }
  [findings.uptake(review.vacation, :vacation)] + concerns
}
