// Gathers how one traveler takes the proposed fare: their trips on it, their money, an example, and
// what keeps them off it.
import ./diaries { Diary, Sample }
import ./examples { Example }
import ./fares { Usd }
import ./offers { Offer }
import ./refunds { is_refundable }
import ./restrictions { Restriction, obstacles }
import ./shopping { cheapest, is_cheapest }
import ./switching { Share, buys, has_a_buyer }
import ./takings { Takings }
import ./travelers { Traveler }

pub type Deterrent = restricted(Restriction) | no_refund | no_saving | over_limit

pub data Response {
  traveler: Traveler,
  share: Share,
  takings: Takings,
  // The most that the traveler would save on a trip that they'd have flown anyway. The example is
  // that trip.
  top_saving: Usd?,
  example: Example?,
  // What keeps the traveler off the fare on the other trips, with the commonest first.
  deterrents: List<Deterrent>,
}

pub fn response(diary: Diary, proposed: Offer, rivals: [Offer]) -> Response {
  claim result.traveler == diary.traveler
  claim (result.share.taken > 0) == (result.example is not none)
  claim (result.example is not none) == has_a_buyer(diary, proposed)
  claim if result.example is some(example) {
    example.proposed == proposed
      and is_cheapest(example.rival, rivals, example.trip, diary.traveler.needs_refund)
      and any sample in diary.samples {
        sample.trip == example.trip and buys(diary.traveler, sample, proposed)
      }
  }

  traveler = diary.traveler
  taken = diary.samples.filter(sample => buys(traveler, sample, proposed))
  best = taken.min_by(sample => -(sample.pays_now else 0).units)
  var example: Example? = none
  if best is some(sample) {
    rival = cheapest(rivals, sample.trip, needs_refund: traveler.needs_refund)
    example = Example(sample.trip, proposed, copy rival)
  }

  Response {
    traveler,
    share: Share { taken: taken.size, trips: diary.samples.size },
    takings: Takings.of(diary, proposed),
    top_saving: best?.pays_now.map(price => price - proposed.price()),
    example,
    deterrents: commonest_deterrents(diary, proposed),
  }
}

pub fn Response.labeled(self, code: Str, name: Str) -> Response {
  Response { ..self, example: @example.map(example => example.labeled(code, name)) }
}

fn commonest_deterrents(diary: Diary, proposed: Offer) -> List<Deterrent> {
  var counts = Map<Deterrent, Int>()
  for sample in diary.samples {
    for deterrent in deterrents(diary.traveler, sample, proposed) {
      counts.get_or_insert(deterrent, 0) += 1
    }
  }

  counts.keys().sorted_by(deterrent => -(counts.get(deterrent) else 0))
}

fn deterrents(traveler: Traveler, sample: Sample, proposed: Offer) -> List<Deterrent> {
  if buys(traveler, sample, proposed) { return [] }
  broken = obstacles(proposed, sample.trip)
  if not broken.is_empty() {
    return broken.map(restriction => Deterrent.restricted(restriction))
  }

  if traveler.needs_refund and not is_refundable(proposed) { return [:no_refund] }
  if sample.pays_now is none { [:over_limit] } else { [:no_saving] }
}
