import ../samples
import ../words/summary { summarize }
import ./desk { Signature }
import ./helpers { march, round_trip }

fn signed_sample() -> Desk {
  var desk = samples.desk(march(1))
  signature = Signature { by: "Ada", reason: "Launch", on: march(1) }
  desk.approve(samples.proposal(march(1)), signature, summarize) catch _ {
    panic("it has a reason")
  }

  desk
}

test "a backup's file holds the whole desk" {
  desk = signed_sample()
  expect read_backup(write_backup(desk)) == desk
}

test "a file that's cut short anywhere is refused" {
  text = write_backup(signed_sample())
  for size in 0..text.size { expect read_backup(text.first_bytes(size)) is none }
}

test "a file that lacks a part is refused, even one that saved data may lack" {
  part = each("route", "fares", "approvals", "roster")
  text = write_backup(samples.desk(march(1)))
  expect read_backup(text.replace("\"{part}\":", `"other":`)) is none
  expect read_backup(text.replace("\"{part}\":", "\"{part}\":null,\"other\":")) is none
}

test "a file that wouldn't be accepted as saved data is refused" {
  (written, edited) = each(
    (`"code":"BIZ"`, `"code":"FLEX"`),
    (`"name":"Student"`, `"name":"Family"`),
    (`"purpose":"business"`, `"purpose":"vacation"`),
    (`"price":920.00`, `"price":0`),
    (`"on":20878`, `"on":21878`),
  )

  text = write_backup(signed_sample())
  expect json.try_decode<Desk>(text) is not none
  expect json.try_decode<Desk>(text.replace(written, edited)) is none
  expect read_backup(text.replace(written, edited)) is none
}

test "a restore replaces the lists, and keeps a record that was signed since" {
  earlier = samples.desk(march(1))
  var desk = signed_sample()
  desk.route = "Elsewhere"
  desk.withdraw("STAY")
  _ = desk.roster.remove(desk.roster.travelers[0])
  desk.restore(earlier)
  expect desk.route == earlier.route and desk.fares == earlier.fares
  expect desk.roster == earlier.roster and desk.approvals == signed_sample().approvals
}

type Signer = ada | bo | cy

// One fare is signed and withdrawn over and over, so its records differ only in who signed them.
fn signed_by(signers: [Signer]) -> Desk {
  var desk = Desk("Here ⇄ There")
  for signer in signers {
    signature = Signature { by: signer.name, reason: "Launch", on: march(1) }
    desk.approve(round_trip("NEW", 300), signature, summarize) catch _ { panic("it has a reason") }
    desk.withdraw("NEW")
  }

  desk
}

test "a restore adds just the records that are missing, even ones that are alike" {
  cases: List<(List<Signer>, List<Signer>, Text)> = [
    ([], [:bo, :ada, :bo], "bo ada bo"),
    ([:ada], [:ada], "ada"),
    ([:ada], [:ada, :ada], "ada ada"),
    ([:ada, :ada], [:ada], "ada ada"),
    ([:ada, :bo], [], "ada bo"),
    ([:cy, :ada], [:bo, :ada, :bo], "cy ada bo bo"),
  ]

  for (here, kept, expected) in cases {
    var desk = signed_by(here)
    for _ in 0..2 {
      desk.restore(signed_by(kept))
      expect desk.approvals.map(it => it.signature.by).join(" ") == expected
    }
  }
}
