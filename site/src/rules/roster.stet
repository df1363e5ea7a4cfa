// The list of travelers, and the changes that may be made to it.
import json { Json }
import unicode
import ./travelers { Traveler, first_ten }
import ./typed { as_shown }

pub type RosterRefusal = too_many | name_taken | no_business | no_vacationer | changed_meanwhile

pub type Roster { pub readonly travelers: List<Traveler> }
  claim @travelers.size <= 20
  // allow(slow-guard): there are at most 20.
  claim every later in 0..@travelers.size {
    every earlier in 0..later { @travelers[earlier].name != @travelers[later].name }
  }
  claim any traveler in @travelers { traveler.purpose == :business }
  claim any traveler in @travelers { traveler.purpose == :vacation }
  // Capitals only count at a change. If saved names had to pass too, a new version of Unicode could
  // make all the fares and records unreadable.
  claim every method {
    if stands(:name_taken, @travelers) { stands(:name_taken, old @travelers) }
  }

pub Roster is Json

// Two names are the same if they look it, whatever their capitals.
fn name_key(traveler: Traveler) -> Text { unicode.name_key(as_shown(traveler.name)) }

// The refusal's cause is true of a list of these travelers.
spec fn stands(refusal: RosterRefusal, travelers: [Traveler]) -> Bool {
  match refusal {
    :too_many => travelers.size > 20
    :name_taken => any later in 0..travelers.size {
      any earlier in 0..later { name_key(travelers[earlier]) == name_key(travelers[later]) }
    }
    :no_business => every traveler in travelers { traveler.purpose != :business }
    :no_vacationer => every traveler in travelers { traveler.purpose != :vacation }
    :changed_meanwhile => false
  }
}

spec fn is_allowed(travelers: [Traveler]) -> Bool {
  every refusal: RosterRefusal { not stands(refusal, travelers) }
}

pub fn Roster.of(take travelers: List<Traveler>) -> Roster {
  claim succeeds == is_allowed(travelers)
  claim if succeeds { result.travelers == travelers }
  claim if fails refusal { stands(refusal, travelers) }

  if travelers.size > 20 { fail RosterRefusal.too_many }
  keys = travelers.map(name_key)
  for at, key in keys {
    if keys[..at].has(key) { fail RosterRefusal.name_taken }
  }

  if not travelers.any(it => it.purpose == :business) { fail RosterRefusal.no_business }
  if not travelers.any(it => it.purpose == :vacation) { fail RosterRefusal.no_vacationer }
  Roster { travelers }
}

pub const first_roster = Roster.of(first_ten) catch _ { panic("the first ten keep every rule") }

// A place that's past the end stands for the end, since Undo may come after other removals.
pub fn Roster.insert(edit self, place: Size, traveler: Traveler) {
  spec at = min(place, old @travelers.size)
  spec wanted = (old @travelers)[..at] + [traveler] + (old @travelers)[at..]
  claim succeeds == is_allowed(wanted)
  claim if fails { identical(self, old self) } else { @travelers == wanted }

  var changed = copy @travelers
  changed.insert(min(place, changed.size), traveler)
  self = Roster.of(changed)
}

pub fn Roster.add(edit self, traveler: Traveler) {
  claim succeeds == is_allowed(old @travelers + [traveler])
  claim if fails { identical(self, old self) } else { @travelers == old @travelers + [traveler] }

  self = Roster.of(copy @travelers + [traveler])
}

// `opened` is the traveler as they were when the edit began.
pub fn Roster.change(edit self, opened: Traveler, traveler: Traveler) {
  claim succeeds == any at, listed in old @travelers {
    listed == opened and is_allowed((old @travelers).with_item_at(at, traveler))
  }

  claim if fails { identical(self, old self) }
  claim if succeeds {
    @travelers == (old @travelers).map(it => if it == opened { traveler } else { it })
  }

  at = @travelers.find(opened) else fail RosterRefusal.changed_meanwhile
  var changed = copy @travelers
  changed[at] = traveler
  self = Roster.of(changed)
}

// Gives the place that the traveler had.
pub fn Roster.remove(edit self, traveler: Traveler) -> Size {
  claim succeeds
    == ((old @travelers).has(traveler)
      and any other in old @travelers { other != traveler and other.purpose == traveler.purpose })
  claim if fails { identical(self, old self) }
  claim if succeeds {
    (old @travelers).get(result) == traveler and @travelers == (old @travelers).without(result)
  }

  at = @travelers.find(traveler) else fail RosterRefusal.changed_meanwhile
  if not @travelers.any(other => other != traveler and other.purpose == traveler.purpose) {
    fail if traveler.purpose == :business {
      RosterRefusal.no_business
    } else {
      RosterRefusal.no_vacationer
    }
  }

  _ = @travelers.remove(at)
  at
}
