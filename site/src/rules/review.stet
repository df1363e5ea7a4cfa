// Gathers everything that's known about a proposed fare, and gives the verdict.
import ./comparison { Comparison, Proposal, covers }
import ./contradictions { Deadlock, EmptyTerm, deadlocks, empty_terms, is_deadlock }
import ./days { Day, Trip }
import ./fares { Fare }
import ./offers { Offer, cheapest_first, is_made_from }
import ./rulebook { cents_paid, refund_terms_are_no_worse, satisfies }
import ./search { Window, can_be_used }
import ./switching {
  Response, Share, attracts, response, samples, samples_tell_who_switches, share, suits, switches,
  would_buy,
}
import ./travelers { Traveler }

pub type Verdict = blocked | needs_reason | clear

// Whoever approves a fare in spite of one of these has to say why.
pub type Concern = pointless | business_switches | no_vacationers | replaces_a_fare | empty_terms

pub data Review {
  fare: Fare,
  today: Day,
  usable_dates: Int,
  deadlocks: List<Deadlock>,
  empty_terms: List<EmptyTerm>,
  comparisons: List<Comparison>,
  rival_count: Int,
  is_pointless: Bool,
  business: Share,
  vacation: Share,
  responses: List<Response>,
}

pub fn review(fare: Fare, existing: [Fare], today: Day) -> Review {
  spec proposed = Offer.single(fare)
  spec window = Window { season: fare.season, today }
  claim result.fare == fare and result.today == today
  claim (result.verdict() == :blocked) == not can_be_used(fare, today)
  claim every found in result.deadlocks { is_deadlock(found.restrictions, fare, today) }

  // The comparisons are with the existing offers that share a trip, and with nothing else.
  claim every found in result.comparisons {
    is_made_from(found.rival, existing)
      and found.example.proposed == proposed
      and found.window == window
  }

  claim every rival: Offer {
    if is_made_from(rival, existing) and shares_a_trip(proposed, rival, window) {
      any found in result.comparisons { found.rival == rival }
    }
  }

  claim if supersedes_any(fare, existing, today) { result.verdict() != :clear }

  // Nothing is called pointless on account of a fare with worse refund terms.
  claim every found in result.replaced() { refund_terms_are_no_worse(:single(fare), found.rival) }
  claim every found in result.comparisons {
    if found.standing is :dearer(:in_every_way) | :same_price(:rival_covers) {
      refund_terms_are_no_worse(found.rival, :single(fare))
    }
  }

  claim result.is_pointless == adds_nothing(fare, existing, today)

  claim (result.business.taken > 0) == attracts(:business, fare, existing, today)
  claim (result.vacation.taken == 0) == not attracts(:vacation, fare, existing, today)
  claim result.responses.map(found => found.traveler) == Traveler.all
  claim every found in result.responses { is_true_of(found, fare, existing, today) }

  proposal = Proposal(fare, today)
  rivals = cheapest_first(existing)
  sampled = samples(rivals, proposal.window)
  proof samples_tell_who_switches(sampled, rivals, fare, existing, today)
  Review {
    fare,
    today,
    usable_dates: proposal.trips.size,
    deadlocks: deadlocks(fare, today),
    empty_terms: empty_terms(fare, proposal.trips, today),
    comparisons: compare_all(proposal, rivals),
    rival_count: rivals.size,
    is_pointless: proposal.is_pointless(rivals),
    business: share(sampled, :business, proposal.offer),
    vacation: share(sampled, :vacation, proposal.offer),
    responses: Traveler.all.map(traveler => response(traveler, sampled, proposal.offer, rivals)),
  }
}

fn compare_all(proposal: Proposal, rivals: [Offer]) -> List<Comparison> {
  claim every found in result {
    rivals.has(found.rival)
      and found.example.proposed == proposal.offer
      and found.window == proposal.window
  }

  claim every rival in rivals {
    if shares_a_trip(proposal.offer, rival, proposal.window) {
      any found in result { found.rival == rival }
    }
  }

  var comparisons = List<Comparison>()
  for rival in rivals {
    if proposal.compare(rival) is some(found) { comparisons.push(found) }
  }

  comparisons
}

// A traveler has an example just if they'd switch. It's a trip for which they'd buy the fare, and
// its rival is the cheapest existing offer that suits them, if any does.
spec fn is_true_of(found: Response, fare: Fare, existing: [Fare], today: Day) -> Bool {
  (traveler, needs_refund) = (found.traveler, found.traveler.needs_refund())
  example = found.example
    else return found.share.taken == 0 and not switches(traveler, fare, existing, today)
  found.share.taken > 0
    and example.proposed == :single(fare)
    and would_buy(traveler, example.trip, fare, existing, today)
    and (if example.rival is some(rival) {
      is_made_from(rival, existing) and suits(rival, example.trip, needs_refund)
    })
    and every other: Offer {
      if is_made_from(other, existing) and suits(other, example.trip, needs_refund) {
        example.rival is some(rival) and cents_paid(rival) <= cents_paid(other)
      }
    }
}

// Each of the fare's trips can already be had for no more, with refund terms that are no worse.
pub spec fn adds_nothing(fare: Fare, existing: [Fare], today: Day) -> Bool {
  proposed = Offer.single(fare)
  every trip: Trip {
    if trip.booked_on >= today and satisfies(trip, proposed) {
      any rival: Offer {
        is_made_from(rival, existing)
          and satisfies(trip, rival)
          and cents_paid(rival) <= cents_paid(proposed)
          and refund_terms_are_no_worse(rival, proposed)
      }
    }
  }
}

spec fn shares_a_trip(proposed: Offer, rival: Offer, window: Window) -> Bool {
  any trip: Trip {
    window.has(trip) and satisfies(trip, proposed) and satisfies(trip, rival)
  }
}

// The fare covers an existing round trip or pair, shares a trip with it and costs no more.
pub spec fn supersedes_any(fare: Fare, existing: [Fare], today: Day) -> Bool {
  (proposed, window) = (Offer.single(fare), Window { season: fare.season, today })
  any rival: Offer {
    is_made_from(rival, existing)
      and covers(proposed, rival, window)
      and shares_a_trip(proposed, rival, window)
      and cents_paid(proposed) <= cents_paid(rival)
  }
}

pub fn Review.verdict(self) -> Verdict {
  if not @deadlocks.is_empty() { return :blocked }
  if @concerns().is_empty() { :clear } else { :needs_reason }
}

pub fn Review.concerns(self) -> List<Concern> {
  Concern.all.filter(concern => match concern {
    :pointless => @is_pointless
    :business_switches => @business.taken > 0
    :no_vacationers => @vacation.taken == 0
    :replaces_a_fare => not @replaced().is_empty()
    :empty_terms => not @empty_terms.is_empty()
  })
}

pub fn Review.undercut(self) -> List<Comparison> {
  @comparisons.filter(found => found.standing is :cheaper(_))
}

pub fn Review.replaced(self) -> List<Comparison> {
  @comparisons.filter(
    found => found.standing is :cheaper(:in_every_way) | :same_price(:proposal_covers)
  )
}

pub fn Review.tried_dates(self) -> Int {
  days = @fare.season.size()
  days * (days + 1) / 2
}
