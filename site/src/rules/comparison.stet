// Compares the proposed fare with the existing ones, on the trips of the proposed season.
import ./days { Day, Trip }
import ./examples { Example }
import ./fares { Fare }
import ./offers { Offer }
import ./overlap { first_gap, overlap }
import ./refunds
import ./restrictions { Restriction, is_in_the_way, obstacles }
import ./rulebook {
  cents_lost_by_canceling, cents_paid, each_ticket, gives_money_back, refund_terms_are_no_worse,
  satisfies,
}
import ./search { Window, all_trips, are_all_trips }

// A proposed fare with its trips, which are found once.
pub type Proposal {
  pub readonly offer: Offer,
  pub readonly window: Window,
  pub readonly trips: List<Trip>,
}
  claim are_all_trips(@trips, @offer, @window)

pub fn Proposal.new(fare: Fare, today: Day) -> Proposal {
  (offer, window) = (Offer.single(fare), Window { season: fare.season, today })
  Proposal { offer, window, trips: all_trips(offer, window) }
}

// How far ahead the cheaper of two offers is.
pub type Lead = in_every_way | on_some_trips(lacks: List<Restriction>) | on_price_alone

// Which of two offers at the same price covers the other. If each does, it's the rival, since
// that's on sale already.
pub type Cover = rival_covers | proposal_covers | neither

// Where the proposed fare stands against a rival.
pub type Standing = cheaper(Lead) | same_price(Cover) | dearer(Lead)

// Only this file can make a Comparison, so whatever words or draws one can rely on its claims.
pub type Comparison {
  pub readonly rival: Offer,
  pub readonly window: Window,
  pub readonly standing: Standing,
  pub readonly shared_dates: Int,
  pub readonly example: Example,
}
  claim @example.rival == @rival and @window.has(@example.trip)
  claim is_fair(@standing, @example.proposed, @rival, @window)
  claim (@standing is :cheaper(:in_every_way) | :same_price(:proposal_covers))
    == makes_pointless(@example.proposed, @rival, @window)

  // The proposal is never called pointless on account of a rival with worse refund terms.
  claim if @standing is :dearer(:in_every_way) | :same_price(:rival_covers) {
    refund_terms_are_no_worse(@rival, @example.proposed)
  }

pub fn Comparison.labeled(self, code: Str, name: Str) -> Comparison {
  Comparison { ..self, example: @example.labeled(code, name) }
}

// There's nothing to compare if no trip satisfies both.
pub fn Proposal.compare(self, rival: Offer) -> Comparison? {
  claim (result is none) == every trip: Trip {
    not (@window.has(trip) and satisfies(trip, @offer) and satisfies(trip, rival))
  }

  claim if result is some(found) {
    found.rival == rival and found.example.proposed == @offer and found.window == @window
  }

  shared = try overlap(@offer, rival, @window)
  Comparison {
    rival,
    window: @window,
    standing: standing(@offer, rival, @window),
    shared_dates: shared.dates,
    example: Example(shared.first, @offer, copy rival),
  }
}

pub spec fn is_fair(standing: Standing, proposed: Offer, rival: Offer, window: Window) -> Bool {
  match standing {
    :cheaper(ahead) => is_fair_lead(ahead, proposed, rival, window)
    :dearer(ahead) => is_fair_lead(ahead, rival, proposed, window)
    :same_price(cover) => cents_paid(proposed) == cents_paid(rival) and match cover {
      :rival_covers => covers(rival, proposed, window)
      :proposal_covers => covers(proposed, rival, window) and not covers(rival, proposed, window)
      :neither => not covers(proposed, rival, window) and not covers(rival, proposed, window)
    }
  }
}

spec fn is_fair_lead(ahead: Lead, cheaper: Offer, dearer: Offer, window: Window) -> Bool {
  cents_paid(cheaper) < cents_paid(dearer) and match ahead {
    :in_every_way => covers(cheaper, dearer, window)
    :on_price_alone => not refund_terms_are_no_worse(cheaper, dearer)
    :on_some_trips(lacks) => refund_terms_are_no_worse(cheaper, dearer) and any trip: Trip {
      window.has(trip)
        and satisfies(trip, dearer)
        and not satisfies(trip, cheaper)
        and every it: Restriction { lacks.has(it) == is_in_the_way(it, cheaper, trip) }
    }
  }
}

pub spec fn is_better_in_every_way(offer: Offer, than: Offer, window: Window) -> Bool {
  cents_paid(offer) < cents_paid(than) and covers(offer, than, window)
}

// If the two cost the same and each covers the other, it's the proposal that's pointless.
pub spec fn makes_pointless(proposed: Offer, rival: Offer, window: Window) -> Bool {
  is_no_dearer_and_covers(proposed, rival, window)
    and not is_no_dearer_and_covers(rival, proposed, window)
}

pub spec fn is_no_dearer_and_covers(offer: Offer, other: Offer, window: Window) -> Bool {
  cents_paid(offer) <= cents_paid(other) and covers(offer, other, window)
}

pub spec fn covers(offer: Offer, other: Offer, window: Window) -> Bool {
  refund_terms_are_no_worse(offer, other) and every trip: Trip {
    if window.has(trip) and satisfies(trip, other) { satisfies(trip, offer) }
  }
}

// Whoever takes the offer that's better in every way, and then cancels, has no cause to regret it.
pub proof fn better_never_hurts_on_canceling(offer: Offer, than: Offer, window: Window) {
  require is_better_in_every_way(offer, than, window)
  claim cents_lost_by_canceling(offer) <= cents_lost_by_canceling(than)
  claim if gives_money_back(than) { gives_money_back(offer) }
  claim if each_ticket(than, fare => fare.refund == :in_full) {
    each_ticket(offer, fare => fare.refund == :in_full)
  }
}

fn standing(proposed: Offer, rival: Offer, window: Window) -> Standing {
  claim is_fair(result, proposed, rival, window)

  if proposed.price() < rival.price() { return :cheaper(lead(proposed, rival, window)) }
  if proposed.price() > rival.price() { return :dearer(lead(rival, proposed, window)) }
  if does_cover(rival, proposed, window) { return :same_price(:rival_covers) }
  :same_price(if does_cover(proposed, rival, window) { :proposal_covers } else { :neither })
}

fn does_cover(offer: Offer, other: Offer, window: Window) -> Bool {
  claim result == covers(offer, other, window)

  refunds.is_no_worse(offer, other) and first_gap(other, window, but_not: offer) is none
}

fn lead(cheaper: Offer, dearer: Offer, window: Window) -> Lead {
  proved require cents_paid(cheaper) < cents_paid(dearer)
  claim is_fair_lead(result, cheaper, dearer, window)

  if not refunds.is_no_worse(cheaper, dearer) { return :on_price_alone }
  match first_gap(dearer, window, but_not: cheaper) {
    some(trip) => :on_some_trips(obstacles(cheaper, trip))
    none => :in_every_way
  }
}

// The proposal is pointless if each of its trips can be had for no more, with refund terms that are
// no worse. That may take a different rival for each trip.
pub fn Proposal.is_pointless(self, rivals: [Offer]) -> Bool {
  claim result == every trip: Trip {
    if @window.has(trip) and satisfies(trip, @offer) {
      any rival in rivals { is_as_good(rival, @offer) and satisfies(trip, rival) }
    }
  }

  as_good = rivals.filter(rival => is_as_good(rival, @offer))
  @trips.all(trip => as_good.any(rival => rival.allows(trip)))
}

fn is_as_good(offer: Offer, as_this: Offer) -> Bool {
  claim result
    == (cents_paid(offer) <= cents_paid(as_this) and refund_terms_are_no_worse(offer, as_this))

  offer.price() <= as_this.price() and refunds.is_no_worse(offer, as_this)
}
