// What every screen shares: today's date, and the fares, travelers and records that this browser
// has saved.
import locale
import storage
import time
import unicode
import ./rules/days { Day }
import ./rules/desk { Desk, Signature }
import ./rules/fares { Fare }
import ./rules/travelers { Traveler }
import ./samples
import ./words/summary { approve_with_summary }

pub table Screen | title: Str {
  proposal       | "Proposal"
  existing       | "Existing fares"
  travelers      | "Travelers"
  records        | "Records"
}

pub var screen = Screen.proposal

pub var today = read_today()

// The sample stands in while nothing that can be read is saved. Only `restore` swaps it for
// another.
var stand_in: Desk? = none

live saved = storage.slot("desk", @stand_in else samples.desk(@today))

pub live desk = @saved.value
pub live travelers = @desk.roster.travelers
pub live is_unreadable = @saved.is_unreadable
pub live is_unsaved = @saved.has_failed

pub fn show(chosen: Screen) { @screen = chosen }

pub fn read_today() -> Day {
  now = Clock.now()
  (locale.local_date(now) else time.date(now)).day_number()
}

// A page that's left open overnight mustn't go on offering trips that were booked yesterday.
task follow_the_calendar {
  loop {
    await sleep(1m)
    @today = read_today()
  }
}

// The desk reviews the fare again, against whatever is saved by now, before it takes the approval.
pub fn approve(fare: Fare, by: Str, reason: Str) {
  signature = Signature { by: unicode.trim(by), reason: unicode.trim(reason), on: read_today() }
  @saved.change(it => approve_with_summary(edit it, fare, signature))
}

pub fn add_fare(fare: Fare) {
  day = read_today()
  @saved.change(it => it.add(fare, day))
}

pub fn change_fare(opened: Fare, fare: Fare) {
  day = read_today()
  @saved.change(it => it.change(opened, fare, day))
}

pub fn withdraw(code: Str) { @saved.change(it => it.withdraw(code)) }

pub fn put_back(fare: Fare) { @saved.change(it => it.put_back(fare)) }

pub fn rename_route(route: Str) { @saved.change(it => it.route = route) }

// A slot never saves its stand-in over text that can't be read, even by `set`, and a backup may be
// just like the sample. So for that moment, the stand-in is an empty desk that's unlike the backup.
pub fn restore(backup: Desk) {
  @stand_in = Desk("Not {backup.route}")
  @saved.change(it => it.restore(backup))
  @stand_in = none
}

pub fn add_traveler(traveler: Traveler) { @saved.change(it => it.roster.add(traveler)) }

pub fn change_traveler(opened: Traveler, traveler: Traveler) {
  @saved.change(it => it.roster.change(opened, traveler))
}

// Gives the place in the list that they had.
pub fn remove_traveler(traveler: Traveler) -> Size {
  @saved.change(it => it.roster.remove(traveler))
}

pub fn put_traveler_back(place: Size, traveler: Traveler) {
  @saved.change(it => it.roster.insert(place, traveler))
}
