import ../samples
import ./desk { Signature }
import ./helpers { march }

fn signed_sample() -> Desk {
  var desk = samples.desk(march(1))
  signature = Signature { by: "Ada", reason: "Launch", on: march(1) }
  desk.approve(samples.proposal(march(1)), signature) catch _ { panic("it has a reason") }
  desk
}

test "a backup's file holds the whole desk" {
  desk = signed_sample()
  backup = Backup.read(Backup.of(desk).text()) else panic("it was just written")
  expect backup.route == desk.route and backup.fares == desk.fares
  expect backup.roster == desk.roster and backup.approvals == desk.approvals
}

test "a file that's cut short anywhere is refused" {
  text = Backup.of(signed_sample()).text()
  for size in 0..text.size { expect Backup.read(text.first_bytes(size)) is none }
}

test "a file that lacks a part is refused, even one that saved data may lack" {
  part = each("route", "fares", "approvals", "roster")
  text = Backup.of(samples.desk(march(1))).text()
  expect Backup.read(text.replace("\"{part}\":", `"other":`)) is none
  expect Backup.read(text.replace("\"{part}\":", "\"{part}\":null,\"other\":")) is none
}

test "a file that wouldn't be accepted as saved data is refused" {
  (written, edited) = each(
    (`"code":"BIZ"`, `"code":"FLEX"`),
    (`"name":"Student"`, `"name":"Family"`),
    (`"purpose":"business"`, `"purpose":"vacation"`),
    (`"price":920.00`, `"price":0`),
    (`"on":20878`, `"on":21878`),
  )

  text = Backup.of(signed_sample()).text()
  expect json.try_decode<Desk>(text) is not none
  expect json.try_decode<Desk>(text.replace(written, edited)) is none
  expect Backup.read(text.replace(written, edited)) is none
}
