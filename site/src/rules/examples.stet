// The page words an example trip only from an Example, and only this file can make one.
import ./days { Trip }
import ./offers { Offer }
import ./rulebook { satisfies }

// There's no rival if the proposed fare is the only way to take the trip.
pub type Example {
  pub readonly trip: Trip,
  pub readonly proposed: Offer,
  pub readonly rival: Offer?,
}
  claim satisfies(@trip, @proposed)
  claim if @rival is some(rival) { satisfies(@trip, rival) }

pub fn Example.new(trip: Trip, proposed: Offer, rival: Offer?) -> Example {
  proved require satisfies(trip, proposed)
  proved require if rival is some(other) { satisfies(trip, other) }
  claim result.trip == trip and result.proposed == proposed and result.rival == rival

  Example { trip, proposed, rival }
}

pub fn Example.labeled(self, code: Str, name: Str) -> Example {
  Example { ..self, proposed: @proposed.labeled(code, name) }
}
