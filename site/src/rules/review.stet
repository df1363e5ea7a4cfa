// Gathers everything that's known about a proposed fare, and gives the verdict.
import ./comparison { Comparison, Proposal, covers, makes_pointless }
import ./contradictions {
  Deadlock, EmptyTerm, deadlocks, empty_terms, has_an_empty_term, is_deadlock, is_empty_term,
}
import ./days { Day, Trip }
import ./diaries { diaries }
import ./examples { Example }
import ./fares { Fare }
import ./offers { Offer, cheapest_first, is_made_from }
import ./responses { Response, response }
import ./rulebook { cents_paid, refund_terms_are_no_worse, satisfies }
import ./search { Window, can_be_used }
import ./seasons { are_unspanned_days, is_unspanned, unspanned_days }
import ./shopping { suits }
import ./short_trips { first_short_trip, is_open_to, is_the_example }
import ./switching { Share, attracts, diaries_tell_who_switches, share, switches, would_buy }
import ./takings {
  Takings, a_label_changes_no_money, cents_gained, cents_gained_from, diaries_tell_the_net,
}
import ./travelers { Traveler }

pub type Verdict = blocked | needs_reason | clear

// Whoever approves a fare in spite of one of these has to say why. The gravest comes first.
pub type Concern =
  | pointless
  | business_switches
  | short_trips
  | loses_money
  | no_vacationers
  | replaces_a_fare
  | empty_terms
  | unspanned_season

// Only this file can make a Review, so whatever words or draws one can rely on its claims.
pub type Review {
  pub readonly fare: Fare,
  pub readonly existing: List<Fare>,
  pub readonly travelers: List<Traveler>,
  pub readonly today: Day,
  pub readonly usable_dates: Int,
  pub readonly deadlocks: List<Deadlock>,
  pub readonly empty_terms: List<EmptyTerm>,
  pub readonly comparisons: List<Comparison>,
  pub readonly rival_count: Int,
  pub readonly is_pointless: Bool,
  pub readonly business: Share,
  pub readonly vacation: Share,
  pub readonly takings: Takings,
  pub readonly responses: List<Response>,
  pub readonly short_trip: Example?,
  pub readonly unspanned_days: List<Day>,
}
  claim @deadlocks.is_empty() == can_be_used(@fare, @today)
  claim every found in @deadlocks { is_deadlock(found.restrictions, @fare, @today) }
  claim @empty_terms.is_empty() == not has_an_empty_term(@fare, @today)
  claim every term in @empty_terms { is_empty_term(term, @fare, @today) }
  claim are_the_comparisons(@comparisons, @fare, @existing, @today)
  claim @is_pointless == adds_nothing(@fare, @existing, @today)
  claim (@business.taken > 0) == attracts(:business, @fare, @existing, @travelers, @today)
  claim (@vacation.taken == 0) == not attracts(:vacation, @fare, @existing, @travelers, @today)
  claim @responses.map(found => found.traveler) == @travelers
  claim every found in @responses { is_true_of(found, @fare, @existing, @today) }
  claim @takings.net_cents() == cents_gained(@fare, @existing, @travelers, @today)
  claim every found in @responses {
    found.takings.net_cents() == cents_gained_from(found.traveler, @fare, @existing, @today)
  }
  claim is_the_example(@short_trip, @fare, @existing, @today)
  claim are_unspanned_days(@unspanned_days, @fare.season, @existing, @today)

pub fn review(fare: Fare, existing: [Fare], travelers: [Traveler], today: Day) -> Review {
  claim result.fare == fare and result.existing == existing and result.today == today
  claim result.travelers == travelers

  proposal = Proposal(fare, today)
  rivals = cheapest_first(existing)
  sampled = diaries(travelers, rivals, proposal.window)
  proof diaries_tell_who_switches(sampled, rivals, fare, existing, today)
  proof diaries_tell_the_net(sampled, rivals, fare, existing, travelers, today)
  Review {
    fare,
    existing,
    travelers,
    today,
    usable_dates: proposal.trips.size,
    deadlocks: deadlocks(fare, today),
    empty_terms: empty_terms(fare, proposal.trips, today),
    comparisons: compare_all(proposal, rivals),
    rival_count: rivals.size,
    is_pointless: proposal.is_pointless(rivals),
    business: share(sampled, :business, proposal.offer),
    vacation: share(sampled, :vacation, proposal.offer),
    takings: Takings.of_all(sampled, proposal.offer),
    responses: sampled.map(diary => response(diary, proposal.offer, rivals)),
    short_trip: first_short_trip(fare, existing, today),
    unspanned_days: unspanned_days(fare.season, existing, today),
  }
}

// Gives the review of the same fare under another code and name, with no new search.
pub fn Review.labeled(self, code: Str, name: Str) -> Review {
  claim result.fare == Fare { ..@fare, code, name }
  claim result.existing == @existing and result.travelers == @travelers and result.today == @today

  proof a_label_changes_no_money(@fare, code, name, @existing, @travelers, @today)
  Review {
    ..self,
    fare: @fare.labeled(code, name),
    comparisons: @comparisons.map(found => found.labeled(code, name)),
    responses: @responses.map(found => found.labeled(code, name)),
    short_trip: @short_trip.map(found => found.labeled(code, name)),
  }
}

fn compare_all(proposal: Proposal, rivals: [Offer]) -> List<Comparison> {
  claim every found in result {
    rivals.has(found.rival)
      and found.example.proposed == proposal.offer
      and found.window == proposal.window
  }

  claim every rival in rivals {
    if shares_a_trip(proposal.offer, rival, proposal.window) {
      any found in result { found.rival == rival }
    }
  }

  var comparisons = List<Comparison>()
  for rival in rivals {
    if proposal.compare(rival) is some(found) { comparisons.push(found) }
  }

  comparisons
}

// There's a comparison with each existing offer that shares a trip, and with nothing else.
spec fn are_the_comparisons(all: [Comparison], fare: Fare, existing: [Fare], today: Day) -> Bool {
  (proposed, window) = (Offer.single(fare), Window { season: fare.season, today })
  are_real = every found in all {
    is_made_from(found.rival, existing)
      and found.example.proposed == proposed
      and found.window == window
  }

  are_real and every rival: Offer {
    if is_made_from(rival, existing) and shares_a_trip(proposed, rival, window) {
      any found in all { found.rival == rival }
    }
  }
}

pub spec fn applies(
  concern: Concern,
  fare: Fare,
  existing: [Fare],
  travelers: [Traveler],
  today: Day,
) -> Bool {
  match concern {
    :pointless => adds_nothing(fare, existing, today)
    :business_switches => attracts(:business, fare, existing, travelers, today)
    :short_trips => any trip: Trip { is_open_to(trip, fare, existing, today) }
    :loses_money => cents_gained(fare, existing, travelers, today) < 0
    :no_vacationers => not attracts(:vacation, fare, existing, travelers, today)
    :replaces_a_fare => replaces_any(fare, existing, today)
    :empty_terms => has_an_empty_term(fare, today)
    :unspanned_season => any day: Day { is_unspanned(day, fare.season, existing, today) }
  }
}

pub spec fn takes_a_reason(
  fare: Fare,
  existing: [Fare],
  travelers: [Traveler],
  today: Day,
) -> Bool {
  any concern: Concern { applies(concern, fare, existing, travelers, today) }
}

// A traveler has an example just if they'd switch. It's a trip for which they'd buy the fare, and
// its rival is the cheapest existing offer that suits them, if any does.
spec fn is_true_of(found: Response, fare: Fare, existing: [Fare], today: Day) -> Bool {
  (traveler, needs_refund) = (found.traveler, found.traveler.needs_refund)
  example = found.example
    else return found.share.taken == 0 and not switches(traveler, fare, existing, today)
  found.share.taken > 0
    and example.proposed == :single(fare)
    and would_buy(traveler, example.trip, fare, existing, today)
    and (if example.rival is some(rival) {
      is_made_from(rival, existing) and suits(rival, example.trip, needs_refund)
    })
    and every other: Offer {
      if is_made_from(other, existing) and suits(other, example.trip, needs_refund) {
        example.rival is some(rival) and cents_paid(rival) <= cents_paid(other)
      }
    }
}

// Each of the fare's trips can already be had for no more, with refund terms that are no worse.
pub spec fn adds_nothing(fare: Fare, existing: [Fare], today: Day) -> Bool {
  proposed = Offer.single(fare)
  every trip: Trip {
    if trip.booked_on >= today and satisfies(trip, proposed) {
      any rival: Offer {
        is_made_from(rival, existing)
          and satisfies(trip, rival)
          and cents_paid(rival) <= cents_paid(proposed)
          and refund_terms_are_no_worse(rival, proposed)
      }
    }
  }
}

// Nobody has a reason to switch to a fare that's called pointless.
pub proof fn pointless_attracts_nobody(
  traveler: Traveler,
  fare: Fare,
  existing: [Fare],
  today: Day,
) {
  require adds_nothing(fare, existing, today)
  claim not switches(traveler, fare, existing, today)
}

spec fn shares_a_trip(proposed: Offer, rival: Offer, window: Window) -> Bool {
  any trip: Trip {
    window.has(trip) and satisfies(trip, proposed) and satisfies(trip, rival)
  }
}

// The fare covers an existing round trip or pair, shares a trip with it and costs no more.
pub spec fn supersedes_any(fare: Fare, existing: [Fare], today: Day) -> Bool {
  (proposed, window) = (Offer.single(fare), Window { season: fare.season, today })
  any rival: Offer {
    is_made_from(rival, existing)
      and covers(proposed, rival, window)
      and shares_a_trip(proposed, rival, window)
      and cents_paid(proposed) <= cents_paid(rival)
  }
}

spec fn replaces_any(fare: Fare, existing: [Fare], today: Day) -> Bool {
  (proposed, window) = (Offer.single(fare), Window { season: fare.season, today })
  any rival: Offer {
    is_made_from(rival, existing)
      and shares_a_trip(proposed, rival, window)
      and makes_pointless(proposed, rival, window)
  }
}

// A superseded fare is made pointless, unless the two tie. Then it's the proposal that's pointless.
proof fn superseding_takes_a_reason(
  fare: Fare,
  existing: [Fare],
  travelers: [Traveler],
  today: Day,
) {
  require supersedes_any(fare, existing, today)
  claim applies(:replaces_a_fare, fare, existing, travelers, today)
    or applies(:pointless, fare, existing, travelers, today)
}

pub fn Review.verdict(self) -> Verdict {
  claim (result == :blocked) == not can_be_used(@fare, @today)
  claim result == :blocked
    or (result == :needs_reason) == takes_a_reason(@fare, @existing, @travelers, @today)
  claim if supersedes_any(@fare, @existing, @today) { result != :clear } by {
    // The reason that it takes depends on whether the two tie.
    superseding_takes_a_reason(@fare, @existing, @travelers, @today)
  }

  if not @deadlocks.is_empty() { return :blocked }
  if @concerns().is_empty() { :clear } else { :needs_reason }
}

pub fn Review.concerns(self) -> List<Concern> {
  claim every concern: Concern {
    result.has(concern) == applies(concern, @fare, @existing, @travelers, @today)
  }

  claim result.is_empty() == not takes_a_reason(@fare, @existing, @travelers, @today)

  prove if not @unspanned_days.is_empty() {
    is_unspanned(@unspanned_days[0], @fare.season, @existing, @today)
  }

  Concern.all.filter(concern => match concern {
    :pointless => @is_pointless
    :business_switches => @business.taken > 0
    :short_trips => @short_trip is not none
    :loses_money => @takings.net() < 0
    :no_vacationers => @vacation.taken == 0
    :replaces_a_fare => not @replaced().is_empty()
    :empty_terms => not @empty_terms.is_empty()
    :unspanned_season => not @unspanned_days.is_empty()
  })
}

pub fn Review.undercut(self) -> List<Comparison> {
  claim result
    == @comparisons.filter(found => cents_paid(found.example.proposed) < cents_paid(found.rival))

  @comparisons.filter(found => found.standing is :cheaper(_))
}

pub fn Review.replaced(self) -> List<Comparison> {
  claim result == @comparisons.filter(
    found => makes_pointless(found.example.proposed, found.rival, found.window)
  )
  claim result.is_empty() == not replaces_any(@fare, @existing, @today)

  // Nothing is called pointless on account of a fare with worse refund terms.
  claim every found in result { refund_terms_are_no_worse(:single(@fare), found.rival) }

  // This step makes the proof quicker and steadier.
  prove replaces_any(@fare, @existing, @today) == any found in @comparisons {
    makes_pointless(found.example.proposed, found.rival, found.window)
  }

  @comparisons.filter(
    found => found.standing is :cheaper(:in_every_way) | :same_price(:proposal_covers)
  )
}

// With no passengers, every figure would be $0, so none is shown.
pub fn Review.has_passengers(self) -> Bool { @travelers.any(traveler => traveler.passengers > 0) }

pub fn Review.tried_dates(self) -> Int {
  days = @fare.season.size()
  days * (days + 1) / 2
}
