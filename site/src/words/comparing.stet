// Says how the proposal stands against the existing offers. Every badge and sentence here is proved
// to say no more than is true, so run `stet prove` after rewording one.
//
// The proof rules out "better in every way" and "no worse" by the letters "wa" and "wo". So in a
// comparison's sentence that mustn't have those words, any other word with those letters takes a
// new proof. What's borrowed from wording.stet has no w at all, as the functions at the end claim.
import ../rules/comparison {
  Comparison, Lead, is_better_in_every_way, is_no_dearer_and_covers, makes_pointless,
}
import ../rules/fares { Fare, Usd, is_in_capitals }
import ../rules/offers { Offer }
import ../rules/restrictions { Restriction }
import ../rules/rulebook { cents_paid, each_ticket, refund_terms_are_no_worse }
import ../rules/search { Window }
import ./wording { and_list }

// Only a cheaper fare is called better in every way, so those at the same price are named apart.
pub fn replacement(replaced: [Comparison]) -> Text {
  proved require every found in replaced {
    makes_pointless(found.example.proposed, found.rival, found.window)
  }

  dearer = replaced.filter(found => found.standing is :cheaper(_))
  equal = replaced.filter(found => found.standing is :same_price(_))
  var sentences = List<Text>()
  if not dearer.is_empty() { sentences.push(better_than(dearer)) }

  if not equal.is_empty() { sentences.push(as_cheap_as(equal)) }
  sentences.join(" ")
}

fn better_than(dearer: [Comparison]) -> Text {
  proved require every found in dearer {
    is_better_in_every_way(found.example.proposed, found.rival, found.window)
  }

  "For trips in its season, it's better in every way than {rival_codes(dearer)}."
}

fn as_cheap_as(equal: [Comparison]) -> Text {
  proved require every found in equal {
    cents_paid(found.example.proposed) == cents_paid(found.rival)
      and makes_pointless(found.example.proposed, found.rival, found.window)
  }

  "At the same price, it makes {rival_codes(equal)} pointless this season."
}

fn rival_codes(comparisons: [Comparison]) -> Text {
  and_list(comparisons.map(found => wording.code(found.rival)))
}

// The badge is about the existing offer.
pub fn badge(found: Comparison) -> Str {
  spec proposed = found.example.proposed
  spec rival = found.rival
  spec saving = cents_paid(rival) - cents_paid(proposed)
  claim result
    == if is_no_dearer_and_covers(rival, proposed, found.window) {
      "Makes the new fare pointless"
    } else if is_no_dearer_and_covers(proposed, rival, found.window) {
      "Made pointless"
    } else if saving > 0 {
      if refund_terms_are_no_worse(proposed, rival) { "Undercut" } else { "Undercut on price only" }
    } else if saving < 0 {
      if refund_terms_are_no_worse(rival, proposed) {
        "Beats the new fare"
      } else {
        "Cheaper, with weaker refunds"
      }
    } else {
      "Same price"
    }

  match found.standing {
    :cheaper(:in_every_way) | :same_price(:proposal_covers) => "Made pointless"
    :cheaper(:on_some_trips(_)) => "Undercut"
    :cheaper(:on_price_alone) => "Undercut on price only"
    :same_price(:neither) => "Same price"
    :dearer(:in_every_way) | :same_price(:rival_covers) => "Makes the new fare pointless"
    :dearer(:on_some_trips(_)) => "Beats the new fare"
    :dearer(:on_price_alone) => "Cheaper, with weaker refunds"
  }
}

pub fn sentence(found: Comparison) -> Text {
  spec new = found.example.proposed
  claim if cents_paid(new) < cents_paid(found.rival) {
    is_fair_to(result, new, found.rival, found.window)
  }

  claim if cents_paid(new) > cents_paid(found.rival) {
    is_fair_to(result, found.rival, new, found.window)
  }

  claim if cents_paid(new) == cents_paid(found.rival) and are_in_capitals(new, found.rival) {
    result.starts_with("Both cost ") and not result.contains("better in every way")
  }

  (proposed, rival) = (found.example.proposed, found.rival)
  pairs = if found.shared_dates == 1 { "pair" } else { "pairs" }
  dates = "{found.shared_dates.with_commas()} {pairs} of dates"
  match found.standing {
    :cheaper(lead) => advantage(lead, proposed, rival, dates)
    :dearer(lead) => advantage(lead, rival, proposed, dates)
    :same_price(cover) => {
      tie = "Both cost {dollars(rival.price())} on {dates}"
      match cover {
        :rival_covers => "{tie}, and {covering(rival, proposed)}."
        :proposal_covers => "{tie}, and {covering(proposed, rival)}."
        :neither => "{tie}."
      }
    }
  }
}

// The sentence is about the cheaper offer, and says no more for it than is true.
spec fn is_fair_to(said: [u8], cheaper: Offer, dearer: Offer, window: Window) -> Bool {
  said.starts_with("{wording.code(cheaper)} is ")
    and if are_in_capitals(cheaper, dearer) {
      said.contains("better in every way") == is_better_in_every_way(cheaper, dearer, window)
        and said.contains("no worse") == refund_terms_are_no_worse(cheaper, dearer)
    }
}

// A code is put into sentences, so one in small letters could spell anything. The form allows none.
spec fn are_in_capitals(first: Offer, second: Offer) -> Bool {
  each_ticket(first, fare => is_in_capitals(fare.code))
    and each_ticket(second, fare => is_in_capitals(fare.code))
}

spec fn has_no_w_before(letter: u8, text: [u8]) -> Bool {
  every at in 0..text.size {
    if text[at] == 'w' { at + 1 < text.size and text[at + 1] != letter }
  }
}

fn covering(offer: Offer, other: Offer) -> Text {
  claim if are_in_capitals(offer, other) { has_no_w_before('a', result) }

  (winner, loser) = (wording.code(offer), wording.code(other))
  "{winner} covers {loser} this season: {why_it_covers(loser)}"
}

fn why_it_covers(loser: Str) -> Text {
  "it allows every trip that {loser} does, and its refund terms are no worse"
}

fn advantage(lead: Lead, cheaper: Offer, dearer: Offer, dates: Str) -> Text {
  proved require not dates.has('w')
  claim result.starts_with("{wording.code(cheaper)} is ")
  claim if lead == :in_every_way { result.contains("better in every way") }
  claim if lead != :on_price_alone { result.contains("no worse") }
  claim if are_in_capitals(cheaper, dearer) {
    (lead == :in_every_way or has_no_w_before('a', result))
      and (lead != :on_price_alone or has_no_w_before('o', result))
  }

  (winner, loser) = (wording.code(cheaper), wording.code(dearer))
  saving = "{winner} is {dollars(dearer.price() - cheaper.price())} less on {dates}"
  match lead {
    :in_every_way => "{saving}, and better in every way this season: {why_it_covers(loser)}."
    :on_some_trips(lacks) => {
      use = "{loser} still sells trips that break {winner}'s {labels(lacks)}."
      "{saving}, with refund terms no worse. {use}"
    }
    :on_price_alone => {
      terms = "{refunds(cheaper)}, against {refunds(dearer)}".lower_ascii()
      "{saving}, but its refund terms fall short: {terms}."
    }
  }
}

fn dollars(amount: Usd) -> Text {
  claim not result.has('w')

  wording.money(amount)
}

fn labels(broken: [Restriction]) -> Text {
  claim not result.has('w')

  and_list(broken.map(restriction => "{wording.label(restriction)}"))
}

fn refunds(offer: Offer) -> Text {
  claim not result.has('w') and not result.has('W')

  match offer {
    :single(fare) => money_back(fare)
    :pair(out, home) => {
      (first, second) = (money_back(out), money_back(home))
      if first != second { return "{first} + {second}" }
      if out.refund is :less_fee(_) { "{first} each" } else { first }
    }
  }
}

fn money_back(fare: Fare) -> Text {
  claim not result.has('w') and not result.has('W')

  if fare.refund is :less_fee(fee) and fee >= fare.price {
    return "Nothing back after a {dollars(fee)} fee"
  }

  wording.refund(fare.refund)
}
