// The fares that are on sale on one route, its travelers, and the record of what was approved here.
import json { Json }
import ./days { Day, Trip }
import ./fares { Fare }
import ./record_text { Summary }
import ./review { Review, review, supersedes_any, takes_a_reason }
import ./roster { Roster, first_roster }
import ./search { can_be_used, is_usable }
import ./seasons { is_unspanned }
import ./short_trips { is_open_to }
import ./switching { attracts }
import ./takings { cents_gained }
import ./travelers { Traveler }

// These count characters. They aren't on the type, since that could make a saved record unreadable.
pub const longest_name = 60
pub const longest_reason = 500

pub data Signature is Json { by: Text, reason: Text, on: Day }

// An approval keeps the fares and the travelers that it was checked against, so its record outlasts
// changes to them.
pub type Approval {
  pub readonly route: Text,
  pub readonly fare: Fare,
  pub readonly existing: List<Fare>,
  pub readonly signature: Signature,
  // Earlier builds didn't keep these. words/signed_sheet.stet says how such a record is shown.
  pub readonly summary: Summary? = none,
  pub readonly travelers: List<Traveler>? = none,
}
  claim is_usable(@fare, @signature.on)

pub Approval is Json

// These keep a fare off sale, whether it's added, edited or approved.
pub type FareRefusal = no_code | code_taken | blocked

// The fare isn't listed as it was when its edit was opened.
pub type EditRefusal = changed_meanwhile | no_longer_listed

pub type SignatureRefusal = no_name | no_reason | long_name(length: Int) | long_reason(length: Int)

pub type Desk {
  pub route: Text,
  pub readonly fares: List<Fare>,
  pub readonly approvals: List<Approval>,
  // Fares that were saved with no travelers get the ones that they were reviewed with.
  pub roster: Roster = first_roster,
}
  // allow(slow-guard): a route has tens of fares, and they're only checked as saved data is read.
  claim every later in 0..@fares.size {
    every earlier in 0..later { @fares[earlier].code != @fares[later].code }
  }
  // No record is ever changed or lost.
  claim every method {
    every at, approval in old @approvals { @approvals.get(at) == approval }
  }

pub Desk is Json

pub fn Desk.new(route: Str) -> Desk { Desk { route, fares: [], approvals: [] } }

// It's none if two of the fares share a code.
pub fn Desk.of(
  take route: Text,
  take fares: List<Fare>,
  take approvals: List<Approval>,
  take roster: Roster,
) -> Desk? {
  for at, fare in fares {
    if fares[..at].any(earlier => earlier.code == fare.code) { return none }
  }

  Desk { route, fares, approvals, roster }
}

pub fn Desk.has_code(self, code: Str) -> Bool {
  claim result == is_taken(code, @fares)

  @fares.any(fare => fare.code == code)
}

spec fn is_taken(code: Str, fares: [Fare]) -> Bool {
  any fare in fares { fare.code == code }
}

pub fn Desk.add(edit self, fare: Fare, today: Day) fails FareRefusal {
  claim succeeds
    == (can_be_used(fare, today) and fare.code != "" and not is_taken(fare.code, old @fares))
  claim if fails { identical(self, old self) } else { @fares == old @fares + [fare] }
  claim identical(@approvals, old @approvals) and identical(@roster, old @roster)

  check_fare(fare, today, is_code_taken: @has_code(fare.code))
  @fares.push(fare)
}

// `opened` is the fare as it was when the edit began.
pub fn Desk.change(edit self, opened: Fare, fare: Fare, today: Day)
    fails EditRefusal | FareRefusal {
  spec is_code_free = fare.code == opened.code or not is_taken(fare.code, old @fares)
  spec is_current = (old @fares).has(opened)
  spec is_listed = is_taken(opened.code, old @fares)

  claim succeeds == (can_be_used(fare, today) and fare.code != "" and is_code_free and is_current)
  claim if fails { identical(self, old self) }
  claim identical(@approvals, old @approvals) and identical(@roster, old @roster)

  // An edit of a fare that isn't listed as it was is refused for that, before any other cause.
  claim (fails EditRefusal.changed_meanwhile) == (not is_current and is_listed)
  claim (fails EditRefusal.no_longer_listed) == (not is_current and not is_listed)

  // An edit only ever takes the place of a fare that's on sale.
  claim if succeeds {
    is_current and @fares.has(fare) and @fares.size == old @fares.size
  }

  // No fare is lost, apart from the very one that was opened to be changed.
  claim every other in old @fares { other == opened or @fares.has(other) }
  claim if succeeds {
    every kept in @fares {
      kept == fare or (kept.code != opened.code and (old @fares).has(kept))
    }
  }

  if not @has_code(opened.code) { fail EditRefusal.no_longer_listed }
  at = @fares.find(opened) else fail EditRefusal.changed_meanwhile
  check_fare(fare, today, is_code_taken: fare.code != opened.code and @has_code(fare.code))
  @fares[at] = fare
}

fn check_fare(fare: Fare, today: Day, is_code_taken: Bool) {
  if fare.code.is_empty() { fail FareRefusal.no_code }
  if is_code_taken { fail FareRefusal.code_taken }
  if not is_usable(fare, today) { fail FareRefusal.blocked }
}

pub fn Desk.withdraw(edit self, code: Str) {
  claim not @has_code(code)
  claim every fare: Fare {
    @fares.has(fare) == ((old @fares).has(fare) and fare.code != code)
  }

  claim identical(@approvals, old @approvals) and identical(@roster, old @roster)

  if @fares.find_where(fare => fare.code == code) is some(at) { _ = @fares.remove(at) }
}

// Undoes a withdrawal, even of a fare whose season has ended since it was added.
pub fn Desk.put_back(edit self, fare: Fare) {
  claim fails == is_taken(fare.code, old @fares)
  claim if fails { identical(self, old self) } else { @fares == old @fares + [fare] }
  claim identical(@approvals, old @approvals) and identical(@roster, old @roster)

  if @has_code(fare.code) { fail FareRefusal.code_taken }
  @fares.push(fare)
}

// `summarize` words the review that the fare is approved on, for its record to keep.
pub fn Desk.approve(
  edit self,
  fare: Fare,
  signature: Signature,
  summarize: pure fn(Review) -> Summary,
) fails FareRefusal | SignatureRefusal {
  spec travelers = old @roster.travelers
  spec is_fare_fit = every refusal: FareRefusal {
    not refusal.stands(fare, old @fares, signature.on)
  }

  spec is_signature_fit = every refusal: SignatureRefusal {
    not refusal.stands(signature, fare, old @fares, travelers)
  }

  claim succeeds == (is_fare_fit and is_signature_fit)
  claim if fails FareRefusal(refusal) { refusal.stands(fare, old @fares, signature.on) }
  claim if fails SignatureRefusal(refusal) {
    refusal.stands(signature, fare, old @fares, travelers)
  }

  // These are the harms that the form is there to stop, whatever the grounds come to be.
  claim if not can_be_used(fare, signature.on) { fails }
  claim if attracts(:business, fare, old @fares, travelers, signature.on)
      and signature.reason.is_blank() {
    fails
  }

  claim if cents_gained(fare, old @fares, travelers, signature.on) < 0
      and signature.reason.is_blank() {
    fails
  }

  claim if supersedes_any(fare, old @fares, signature.on) and signature.reason.is_blank() { fails }
  claim every trip: Trip {
    if is_open_to(trip, fare, old @fares, signature.on) and signature.reason.is_blank() { fails }
  }

  claim every day: Day {
    if is_unspanned(day, fare.season, old @fares, signature.on) and signature.reason.is_blank() {
      fails
    }
  }

  claim if fails { identical(self, old self) }
  claim identical(@roster, old @roster)
  claim if succeeds {
    summary = summarize(review(fare, old @fares, travelers, signature.on))
    approval = Approval { route: @route, fare, existing: old @fares, signature, summary, travelers }
    @fares == old @fares + [fare] and @approvals == old @approvals + [approval]
  }

  found = review(fare, @fares, @roster.travelers, signature.on)
  verdict = found.verdict()
  (name_length, reason_length) = (signature.by.char_count(), signature.reason.char_count())
  if verdict == :blocked { fail FareRefusal.blocked }
  if signature.by.is_blank() { fail SignatureRefusal.no_name }
  if name_length > longest_name { fail SignatureRefusal.long_name(name_length) }
  if verdict == :needs_reason and signature.reason.is_blank() { fail SignatureRefusal.no_reason }
  if reason_length > longest_reason { fail SignatureRefusal.long_reason(reason_length) }
  approval = Approval {
    route: @route,
    fare,
    existing: @fares,
    signature,
    summary: summarize(found),
    travelers: found.travelers,
  }

  @add(fare, signature.on)
  @approvals.push(approval)
}

spec fn FareRefusal.stands(self, fare: Fare, existing: [Fare], today: Day) -> Bool {
  match self {
    :no_code => fare.code == ""
    :code_taken => is_taken(fare.code, existing)
    :blocked => not can_be_used(fare, today)
  }
}

spec fn SignatureRefusal.stands(
  self,
  signature: Signature,
  fare: Fare,
  existing: [Fare],
  travelers: [Traveler],
) -> Bool {
  match self {
    :no_name => signature.by.is_blank()
    :no_reason =>
      signature.reason.is_blank() and takes_a_reason(fare, existing, travelers, signature.on)
    :long_name(length) => length == signature.by.char_count() and length > 60
    :long_reason(length) => length == signature.reason.char_count() and length > 500
  }
}

// The lists become the backup's, but a record is never lost, so its records join those that are
// here.
pub fn Desk.restore(edit self, backup: Desk) {
  claim @route == backup.route and @fares == backup.fares and @roster == backup.roster
  claim every approval in backup.approvals { @approvals.has(approval) }
  claim if (old @approvals).is_empty() { @approvals == backup.approvals }

  // No record is repeated or made up, however often a backup is restored.
  claim every approval: Approval {
    @approvals.count(it => it == approval) == max(
      (old @approvals).count(it => it == approval),
      backup.approvals.count(it => it == approval),
    )
  }

  @route = backup.route
  @fares = backup.fares
  @roster = backup.roster
  for at, approval in backup.approvals {
    // A fare that's withdrawn and signed again on the same day can have two records that are alike.
    if copies(approval, @approvals) < copies(approval, backup.approvals[..=at]) {
      @approvals.push(approval)
    }
  }
}

fn copies(approval: Approval, among: [Approval]) -> Int { among.count(it => it == approval) }
