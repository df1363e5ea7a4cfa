// Compares what happens when a traveler cancels the whole trip.
import ./fares { Fare, Usd }
import ./offers { Offer }
import ./rulebook {
  cents_lost_by_canceling, cents_paid, gives_money_back, refund_terms_are_no_worse,
}

// An offer that refunds anything is only matched by one whose tickets are all refundable, with fees
// that are no higher in all. Against a pair with mixed terms, neither may match the other.
pub fn is_no_worse(offer: Offer, than: Offer) -> Bool {
  claim result == refund_terms_are_no_worse(offer, than)

  (mine, theirs) = (terms(offer), terms(than))
  not theirs.refunds_some or (mine.refunds_all and mine.fees <= theirs.fees)
}

// What counts is the money that comes back, whatever the terms are called.
pub proof fn nothing_back_is_the_worst(offer: Offer, than: Offer) {
  require cents_lost_by_canceling(than) == cents_paid(than)
  claim refund_terms_are_no_worse(offer, than)
  claim refund_terms_are_no_worse(than, offer)
    == (cents_lost_by_canceling(offer) == cents_paid(offer))
}

pub fn is_refundable(offer: Offer) -> Bool {
  claim result == gives_money_back(offer)

  terms(offer).refunds_all
}

data Terms { refunds_all: Bool, refunds_some: Bool, fees: Usd }

fn terms(offer: Offer) -> Terms {
  match offer {
    :single(fare) => ticket_terms(fare)
    :pair(out, home) => {
      (first, second) = (ticket_terms(out), ticket_terms(home))
      Terms {
        refunds_all: first.refunds_all and second.refunds_all,
        refunds_some: first.refunds_some or second.refunds_some,
        fees: first.fees + second.fees,
      }
    }
  }
}

// A ticket whose fee takes its whole price is as good as nonrefundable.
fn ticket_terms(fare: Fare) -> Terms {
  match fare.refund {
    :in_full => Terms { refunds_all: true, refunds_some: true, fees: 0 }
    :less_fee(fee) if fee < fare.price => Terms { refunds_all: true, refunds_some: true, fees: fee }
    :less_fee(_) | :nonrefundable => Terms { refunds_all: false, refunds_some: false, fees: 0 }
  }
}
