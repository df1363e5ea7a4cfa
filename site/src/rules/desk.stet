// The fares that are on sale on one route, its travelers, and the record of what was approved here.
import json { Json }
import ./days { Day, Trip }
import ./fares { Fare }
import ./record_text { Summary }
import ./review { Review, review, supersedes_any, takes_a_reason }
import ./roster { Roster, first_roster }
import ./search { can_be_used, is_usable }
import ./seasons { is_unspanned }
import ./short_trips { is_open_to }
import ./switching { attracts }
import ./takings { cents_gained }
import ./travelers { Traveler }

// These count characters. They aren't on the type, since that could make a saved record unreadable.
pub const longest_name = 60
pub const longest_reason = 500

pub data Signature is Json { by: Text, reason: Text, on: Day }

// An approval keeps the fares and the travelers that it was checked against, so its record outlasts
// changes to them.
pub type Approval {
  pub readonly route: Text,
  pub readonly fare: Fare,
  pub readonly existing: List<Fare>,
  pub readonly signature: Signature,
  // Earlier builds didn't keep these. words/signed_sheet.stet says how such a record is shown.
  pub readonly summary: Summary? = none,
  pub readonly travelers: List<Traveler>? = none,
}
  claim is_usable(@fare, @signature.on)

pub Approval is Json

pub type Refusal =
  | no_code
  | code_taken
  | changed_meanwhile
  | no_longer_listed
  | blocked
  | no_name
  | no_reason
  | long_name(length: Int)
  | long_reason(length: Int)

pub type Desk {
  pub route: Text,
  pub readonly fares: List<Fare>,
  pub readonly approvals: List<Approval>,
  // Fares that were saved with no travelers get the ones that they were reviewed with.
  pub roster: Roster = first_roster,
}
  // allow(slow-guard): a route has tens of fares, and they're only checked as saved data is read.
  claim every later in 0..@fares.size {
    every earlier in 0..later { @fares[earlier].code != @fares[later].code }
  }
  // No record is ever changed or lost.
  claim every method {
    every at, approval in old @approvals { @approvals.get(at) == approval }
  }

pub Desk is Json

pub fn Desk.new(route: Str) -> Desk { Desk { route, fares: [], approvals: [] } }

// It's none if two of the fares share a code.
pub fn Desk.of(
  take route: Text,
  take fares: List<Fare>,
  take approvals: List<Approval>,
  take roster: Roster,
) -> Desk? {
  for at, fare in fares {
    if fares[..at].any(earlier => earlier.code == fare.code) { return none }
  }

  Desk { route, fares, approvals, roster }
}

pub fn Desk.has_code(self, code: Str) -> Bool {
  claim result == is_taken(code, @fares)

  @fares.any(fare => fare.code == code)
}

spec fn is_taken(code: Str, fares: [Fare]) -> Bool {
  any fare in fares { fare.code == code }
}

// Puts a fare on sale. For an edit, `replacing` is the fare as it was when that was opened.
pub fn Desk.file(edit self, fare: Fare, today: Day, replacing: Fare? = none) {
  spec is_code_free = fare.code == replacing?.code or not is_taken(fare.code, old @fares)
  spec is_current = if replacing is some(opened) { (old @fares).has(opened) }

  claim succeeds == (can_be_used(fare, today) and fare.code != "" and is_code_free and is_current)
  claim if succeeds { @fares.has(fare) }
  claim if succeeds and replacing is none { @fares == old @fares + [fare] }
  claim if fails { identical(self, old self) }
  claim identical(@approvals, old @approvals) and identical(@roster, old @roster)

  // An edit of a fare that isn't listed as it was is refused for that, before any other cause.
  claim if fails refusal {
    is_listed = any other in old @fares { other.code == replacing?.code }
    (refusal == :changed_meanwhile) == (not is_current and is_listed)
      and (refusal == :no_longer_listed) == (not is_current and not is_listed)
  }

  // An edit only ever takes the place of a fare that's on sale.
  claim if succeeds and replacing is some(opened) {
    (old @fares).has(opened) and @fares.size == old @fares.size
  }

  // No fare is lost, apart from the very one that was opened to be changed.
  claim every other in old @fares { other == replacing or @fares.has(other) }
  claim if succeeds {
    every kept in @fares {
      kept == fare or (kept.code != replacing?.code and (old @fares).has(kept))
    }
  }

  if replacing is some(opened) and not @fares.has(opened) {
    fail if @has_code(opened.code) { Refusal.changed_meanwhile } else { Refusal.no_longer_listed }
  }

  if fare.code.is_empty() { fail Refusal.no_code }
  if fare.code != replacing?.code and @has_code(fare.code) { fail Refusal.code_taken }
  if not is_usable(fare, today) { fail Refusal.blocked }
  match @fares.find_where(other => other == replacing) {
    some(at) => @fares[at] = fare
    none => @fares.push(fare)
  }
}

pub fn Desk.withdraw(edit self, code: Str) {
  claim not @has_code(code)
  claim every fare: Fare {
    @fares.has(fare) == ((old @fares).has(fare) and fare.code != code)
  }

  claim identical(@approvals, old @approvals) and identical(@roster, old @roster)

  if @fares.find_where(fare => fare.code == code) is some(at) { _ = @fares.remove(at) }
}

// Undoes a withdrawal, even of a fare whose season has ended since it was filed.
pub fn Desk.put_back(edit self, fare: Fare) {
  claim fails == is_taken(fare.code, old @fares)
  claim if fails { identical(self, old self) } else { @fares == old @fares + [fare] }
  claim identical(@approvals, old @approvals) and identical(@roster, old @roster)

  if @has_code(fare.code) { fail Refusal.code_taken }
  @fares.push(fare)
}

// `summarize` words the review that the fare is approved on, for its record to keep.
pub fn Desk.approve(
  edit self,
  fare: Fare,
  signature: Signature,
  summarize: pure fn(Review) -> Summary,
) {
  spec travelers = old @roster.travelers
  claim succeeds == every refusal: Refusal {
    not is_ground(refusal, fare, old @fares, travelers, signature)
  }

  claim if fails refusal { is_ground(refusal, fare, old @fares, travelers, signature) }

  // These are the harms that the form is there to stop, whatever the grounds come to be.
  claim if not can_be_used(fare, signature.on) { fails }
  claim if attracts(:business, fare, old @fares, travelers, signature.on)
      and signature.reason.is_blank() {
    fails
  }

  claim if cents_gained(fare, old @fares, travelers, signature.on) < 0
      and signature.reason.is_blank() {
    fails
  }

  claim if supersedes_any(fare, old @fares, signature.on) and signature.reason.is_blank() { fails }
  claim every trip: Trip {
    if is_open_to(trip, fare, old @fares, signature.on) and signature.reason.is_blank() { fails }
  }

  claim every day: Day {
    if is_unspanned(day, fare.season, old @fares, signature.on) and signature.reason.is_blank() {
      fails
    }
  }

  claim if fails { identical(self, old self) }
  claim identical(@roster, old @roster)
  claim if succeeds {
    summary = summarize(review(fare, old @fares, travelers, signature.on))
    approval = Approval { route: @route, fare, existing: old @fares, signature, summary, travelers }
    @fares == old @fares + [fare] and @approvals == old @approvals + [approval]
  }

  found = review(fare, @fares, @roster.travelers, signature.on)
  verdict = found.verdict()
  (name_length, reason_length) = (signature.by.char_count(), signature.reason.char_count())
  if verdict == :blocked { fail Refusal.blocked }
  if signature.by.is_blank() { fail Refusal.no_name }
  if name_length > longest_name { fail Refusal.long_name(name_length) }
  if verdict == :needs_reason and signature.reason.is_blank() { fail Refusal.no_reason }
  if reason_length > longest_reason { fail Refusal.long_reason(reason_length) }
  approval = Approval {
    route: @route,
    fare,
    existing: @fares,
    signature,
    summary: summarize(found),
    travelers: found.travelers,
  }

  @file(fare, signature.on)
  @approvals.push(approval)
}

// The lists become the backup's, but a record is never lost, so its records join those that are
// here.
pub fn Desk.restore(edit self, backup: Desk) {
  claim @route == backup.route and @fares == backup.fares and @roster == backup.roster
  claim every approval in backup.approvals { @approvals.has(approval) }
  claim if (old @approvals).is_empty() { @approvals == backup.approvals }

  // No record is repeated or made up, however often a backup is restored.
  claim every approval: Approval {
    @approvals.count(it => it == approval) == max(
      (old @approvals).count(it => it == approval),
      backup.approvals.count(it => it == approval),
    )
  }

  @route = backup.route
  @fares = backup.fares
  @roster = backup.roster
  for at, approval in backup.approvals {
    // A fare that's withdrawn and signed again on the same day can have two records that are alike.
    if copies(approval, @approvals) < copies(approval, backup.approvals[..=at]) {
      @approvals.push(approval)
    }
  }
}

fn copies(approval: Approval, among: [Approval]) -> Int { among.count(it => it == approval) }

spec fn is_ground(
  refusal: Refusal,
  fare: Fare,
  existing: [Fare],
  travelers: [Traveler],
  signature: Signature,
) -> Bool {
  match refusal {
    :no_code => fare.code == ""
    :code_taken => is_taken(fare.code, existing)
    :changed_meanwhile | :no_longer_listed => false
    :blocked => not can_be_used(fare, signature.on)
    :no_name => signature.by.is_blank()
    :no_reason =>
      signature.reason.is_blank() and takes_a_reason(fare, existing, travelers, signature.on)
    :long_name(length) => length == signature.by.char_count() and length > 60
    :long_reason(length) => length == signature.reason.char_count() and length > 500
  }
}
