// The shape of the text that a record keeps. It's only words, so that no later version of the rules
// or the wording can change it. The rules store it and never read it, and words/ fills it in.
import json { Json }

// What's printed on an example's ticket. `prices` has the code and price of each offer.
pub data TicketText is Json {
  leaves: Text,
  returns: Text,
  details: Text,
  prices: List<(Text, Text)>,
}

pub data ShortTrip is Json { sentence: Text, ticket: TicketText }

// A record's "Finding" and "Contradictory restrictions".
pub data Summary is Json {
  headline: Text,
  points: List<Text>,
  short_trip: ShortTrip? = none,
  contradictions: List<Text>,
}
