// What a signed record shows, which has to be what it showed on the day. Records have come to keep
// more, so there are three kinds. This is the only file that tells them apart.
//
// 1. The first records kept only the fares. Their summary is rebuilt from the findings that there
//    were then. They go by the first ten travelers, and don't list them.
// 2. The next kept their summary too, and show it. Their travelers are as in the first kind.
// 3. Records now keep their summary and their travelers, and show both.
//
// A summary that was kept is only words, so a finding that's added later never gets into it. In
// each kind, the comparisons and the examples are worked out afresh from what was kept.
import ./findings
import ../rules/desk { Approval }
import ../rules/record_text { Summary }
import ../rules/review { Concern, Review, review }
import ../rules/travelers { first_ten }

// `shows_travelers` is for the list of them, and for each one's reaction and net.
pub data SignedSheet { review: Review, summary: Summary, shows_travelers: Bool }

pub fn SignedSheet.of(approval: Approval) -> SignedSheet {
  claim if approval.summary is some(kept) { result.summary == kept }

  travelers = approval.travelers else first_ten
  found = review(approval.fare, approval.existing, travelers, approval.signature.on)
  SignedSheet {
    summary: approval.summary else rebuilt_summary(found),
    shows_travelers: approval.travelers is not none,
    review: found,
  }
}

fn rebuilt_summary(found: Review) -> Summary {
  Summary {
    headline: rebuilt_headline(found),
    points: findings.points(found, rebuilt_concerns(found)),
    contradictions: findings.contradictions(found),
  }
}

fn rebuilt_headline(found: Review) -> Text {
  claim result != "This fare is open to short weekday trips"
  claim result != "Existing fares don't span this season"

  findings.title(rebuilt_concerns(found).first())
}

// Adding to this list would rewrite signed records. Losing money came later than the rest, but it
// takes passengers, and the first ten have none.
const rebuildable: List<Concern> = [
  :pointless, :business_switches, :loses_money, :no_vacationers, :replaces_a_fare, :empty_terms,
]

fn rebuilt_concerns(found: Review) -> List<Concern> {
  found.concerns().filter(concern => rebuildable.has(concern))
}
