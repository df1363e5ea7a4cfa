// The fares that are on sale on one route, and the record of those that were approved here.
import json { Json }
import ./days { Day }
import ./fares { Fare }
import ./review { review, supersedes_any }
import ./search { can_be_used, is_usable }

pub data Signature is Json { by: Text, reason: Text, on: Day }

// An approval keeps the fares that it was checked against, so its record outlasts changes to them.
pub type Approval {
  pub readonly route: Text,
  pub readonly fare: Fare,
  pub readonly existing: List<Fare>,
  pub readonly signature: Signature,
}
  claim is_usable(@fare, @signature.on)

pub Approval is Json

pub type Refusal = no_code | code_taken | blocked | no_name | no_reason

pub type Desk {
  pub route: Text,
  pub readonly fares: List<Fare>,
  pub readonly approvals: List<Approval>,
}
  // allow(slow-guard): a route has tens of fares, and they're only read from this browser's storage.
  claim every later in 0..@fares.size {
    every earlier in 0..later { @fares[earlier].code != @fares[later].code }
  }

pub Desk is Json

pub fn Desk.new(route: Str) -> Desk { Desk { route, fares: [], approvals: [] } }

pub fn Desk.has_code(self, code: Str) -> Bool { @fares.any(fare => fare.code == code) }

// Puts a fare on sale, in place of the one whose code is `replacing` if that's still there.
pub fn Desk.file(edit self, fare: Fare, today: Day, replacing: Text? = none) {
  claim if succeeds { can_be_used(fare, today) and @fares.has(fare) }
  claim if fails { identical(self, old self) }
  claim identical(@approvals, old @approvals)
  claim every other in old @fares { other.code == replacing or @fares.has(other) }

  if fare.code.is_empty() { fail Refusal.no_code }
  if fare.code != replacing and @has_code(fare.code) { fail Refusal.code_taken }
  if not is_usable(fare, today) { fail Refusal.blocked }
  match @fares.find_where(other => other.code == replacing) {
    some(at) => @fares[at] = fare
    none => @fares.push(fare)
  }
}

pub fn Desk.withdraw(edit self, code: Str) {
  claim not @has_code(code)

  if @fares.find_where(fare => fare.code == code) is some(at) { _ = @fares.remove(at) }
}

// Undoes a withdrawal, even of a fare whose season has ended since it was filed.
pub fn Desk.put_back(edit self, fare: Fare) {
  if @has_code(fare.code) { fail Refusal.code_taken }
  @fares.push(fare)
}

pub fn Desk.approve(edit self, fare: Fare, signature: Signature) {
  claim if not can_be_used(fare, signature.on) { fails }
  claim if supersedes_any(fare, old @fares, signature.on) and signature.reason.is_blank() { fails }
  claim if fails { identical(self, old self) }
  claim if succeeds {
    approval = Approval { route: @route, fare, existing: old @fares, signature }
    @fares.has(fare) and @approvals == old @approvals + [approval]
  }

  verdict = review(fare, @fares, signature.on).verdict()
  if verdict == :blocked { fail Refusal.blocked }
  if signature.by.is_blank() { fail Refusal.no_name }
  if verdict == :needs_reason and signature.reason.is_blank() { fail Refusal.no_reason }
  approval = Approval { route: @route, fare, existing: @fares, signature }
  @file(fare, signature.on)
  @approvals.push(approval)
}
