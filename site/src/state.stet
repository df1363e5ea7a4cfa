// What every screen shares: today's date, and the fares, travelers and records that this browser
// has saved.
import locale
import storage
import time
import unicode
import ./rules/days { Day }
import ./rules/desk { Desk, Signature }
import ./rules/fares { Fare }
import ./rules/travelers { Traveler }
import ./samples
import ./words/summary { approve_with_summary }

pub table Screen | title: Str {
  proposal       | "Proposal"
  existing       | "Existing fares"
  travelers      | "Travelers"
  records        | "Records"
}

pub var screen = Screen.proposal

pub var today = read_today()

live saved = storage.slot("desk", samples.desk(@today))

pub live desk = @saved.value
pub live travelers = @desk.roster.travelers
pub live is_unreadable = @saved.is_unreadable
pub live is_unsaved = @saved.has_failed

pub fn show(chosen: Screen) { @screen = chosen }

pub fn read_today() -> Day {
  now = Clock.now()
  (locale.local_date(now) else time.date(now)).day_number()
}

// A page that's left open overnight mustn't go on offering trips that were booked yesterday.
task follow_the_calendar {
  loop {
    await sleep(1m)
    @today = read_today()
  }
}

// The desk reviews the fare again, against whatever is saved by now, before it takes the approval.
pub fn approve(fare: Fare, by: Str, reason: Str) {
  signature = Signature { by: unicode.trim(by), reason: unicode.trim(reason), on: read_today() }
  @saved.change(it => approve_with_summary(edit it, fare, signature))
}

pub fn add_fare(fare: Fare) {
  day = read_today()
  @saved.change(it => it.add(fare, day))
}

pub fn change_fare(opened: Fare, fare: Fare) {
  day = read_today()
  @saved.change(it => it.change(opened, fare, day))
}

pub fn withdraw(code: Str) { @saved.change(it => it.withdraw(code)) }

pub fn put_back(fare: Fare) { @saved.change(it => it.put_back(fare)) }

pub fn rename_route(route: Str) { @saved.change(it => it.route = route) }

pub fn restore(backup: Desk) {
  @saved.change(it => it.restore(backup))

  // The slot only saves over text that can't be read if its value changes, and a backup may be just
  // like the sample that stands in for that text.
  if @saved.is_unreadable {
    rename_route("")
    rename_route(backup.route)
  }
}

pub fn add_traveler(traveler: Traveler) { @saved.change(it => it.roster.add(traveler)) }

pub fn change_traveler(opened: Traveler, traveler: Traveler) {
  @saved.change(it => it.roster.change(opened, traveler))
}

// Gives the place in the list that they had.
pub fn remove_traveler(traveler: Traveler) -> Size {
  @saved.change(it => it.roster.remove(traveler))
}

pub fn put_traveler_back(place: Size, traveler: Traveler) {
  @saved.change(it => it.roster.insert(place, traveler))
}
