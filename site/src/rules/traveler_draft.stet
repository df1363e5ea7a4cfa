// What has been typed into a traveler's form so far, and how it's read as a traveler.
import unicode
import ./days { Weekdays }
import ./travelers { Nights, Passengers, Purpose, Traveler }
import ./typed { as_shown, read_amount, read_count, read_day_count, says_count, write_amount }

// As in a fare's form, numbers are kept as they were typed.
pub data TravelerDraft {
  name: Text = "",
  purpose: Purpose = :vacation,
  leaves: Weekdays = Weekdays.only([]),
  min_nights: Text = "",
  max_nights: Text = "",
  days_ahead: Text = "",
  needs_refund: Bool = false,
  passengers: Text = "",
  limit: Text = "",
}

pub table Mistake | advice: Str {
  name            | "Give the traveler a name."
  leaves          | "Choose at least one day to leave on."
  min_nights      | "The shortest stay has to be a whole number of nights, from 0 to 30."
  max_nights      | "The longest stay has to be a whole number of nights, from 0 to 30."
  stay_order      | "The shortest stay can't be longer than the longest."
  days_ahead      | "The days booked ahead have to be a whole number, from 0 to 365."
  passengers      | "The passengers have to be a whole number, from 0 to 999."
  limit           | "Enter a limit from $0.01 to $99,999, or leave it blank."
}

pub fn TravelerDraft.mistakes(self) -> List<Mistake> {
  (least, most) = (@shortest(), @longest())
  Mistake.all.filter(mistake => match mistake {
    :name => @shown_name() is none
    :leaves => not @leaves.has_any()
    :min_nights => least is none
    :max_nights => most is none
    :stay_order => least is some(shortest) and most is some(longest) and shortest > longest
    :days_ahead => read_day_count(@days_ahead) is none
    :passengers => @party() is none
    :limit => not @limit.is_blank() and read_amount(@limit) is none
  })
}

pub fn TravelerDraft.traveler(self) -> Traveler? {
  claim (result is none) == not @mistakes().is_empty()
  claim if result is some(traveler) { @says(traveler) }

  (min_nights, max_nights) = (try @shortest(), try @longest())
  if min_nights > max_nights or not @leaves.has_any() { return none }
  Traveler {
    name: try @shown_name(),
    purpose: @purpose,
    leaves: @leaves,
    min_nights,
    max_nights,
    days_ahead: try read_day_count(@days_ahead),
    needs_refund: @needs_refund,
    passengers: try @party(),
    limit: if @limit.is_blank() { none } else { try read_amount(@limit) },
  }
}

// The traveler has each habit and figure that was filled in.
spec fn TravelerDraft.says(self, traveler: Traveler) -> Bool {
  traveler.purpose == @purpose
    and traveler.leaves == @leaves
    and says_count(@min_nights, traveler.min_nights)
    and says_count(@max_nights, traveler.max_nights)
    and says_count(@days_ahead, traveler.days_ahead)
    and traveler.needs_refund == @needs_refund
    and says_count(@passengers, traveler.passengers)
    and if @limit.is_blank() {
      traveler.limit is none
    } else {
      traveler.limit is some(most) and read_amount(@limit) == most
    }
}

fn TravelerDraft.shown_name(self) -> Text? {
  name = unicode.trim(@name)
  if name.is_empty() or as_shown(name).is_empty() { none } else { copy name }
}

fn TravelerDraft.shortest(self) -> Nights? { Nights.of(try read_count(@min_nights)) }

// In a fare's form, a blank here means no maximum. So it isn't taken for 0.
fn TravelerDraft.longest(self) -> Nights? {
  if @max_nights.is_blank() { none } else { Nights.of(try read_count(@max_nights)) }
}

fn TravelerDraft.party(self) -> Passengers? { Passengers.of(try read_count(@passengers)) }

pub fn TravelerDraft.of(traveler: Traveler) -> TravelerDraft {
  TravelerDraft {
    name: traveler.name,
    purpose: traveler.purpose,
    leaves: traveler.leaves,
    min_nights: "{traveler.min_nights}",
    max_nights: "{traveler.max_nights}",
    days_ahead: "{traveler.days_ahead}",
    needs_refund: traveler.needs_refund,
    passengers: "{traveler.passengers}",
    limit: traveler.limit.map(write_amount) else "",
  }
}
