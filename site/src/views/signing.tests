import json
import test_tabs { css, open_tab, wait }
import ../rules/desk { Desk }
import ./helpers {
  approve, approve_with_no_reason, asks_for_a_reason, open_fenced, reason_field, start_signing,
}

with test_tabs

test "signing asks for a name and a reason, and keeps them through a visit to the form" {
  tab = open_tab("/")
  tab.click("Open the approval record")
  tab.click("Approve and put on sale")
  expect tab.texts(css(".refusal")) == ["Enter the name of whoever approves it."]
  tab.type("Approved by", "Ada")
  tab.press("escape")
  tab.click("Open the approval record")
  tab.click("Approve and put on sale")
  expect tab.texts(css(".refusal")) == [asks_for_a_reason]
}

test "a code that's on sale, in any case of letters, is refused" {
  tab = open_tab("/")
  tab.type("Code", "flex")
  approve(tab, "Matches a rival")
  expect tab.texts(css(".refusal"))
    == ["A fare with the code FLEX is already on sale. Choose another code."]
}

test "two tabs can't both approve one proposal" {
  (first, second) = (open_tab("/"), open_tab("/"))
  start_signing(second, by: "Bo")
  second.type("Reason for approving it anyway", "Me too")
  approve(first, "Matches a rival")
  expect first.texts(css(".stamp")) == ["Approved"]
  expect second.texts(css(".record .headline")) == ["Existing fares make this one pointless."]
  second.click("Approve and put on sale")
  expect second.has_text(css(".refusal"), "SUNNY is already on sale")
}

test "a clear fare is approved with no reason, once it has a code" {
  tab = open_fenced()
  tab.type("Code", " ")
  approve_with_no_reason(tab)
  expect tab.texts(css(".refusal")) == ["Give the fare a code in its form."]
  tab.click("Back to the form")
  tab.type("Code", "new")
  approve_with_no_reason(tab)
  expect tab.texts(css(".signature")) == ["Approved by Ada on Mar 1, 2027."]
}

test "a clear fare takes a reason once another tab files one that makes it pointless" {
  (first, second) = (open_fenced(), open_tab("/"))
  start_signing(first)
  second.click("Existing fares")
  second.click("Edit FLEX")
  second.type("Price, $", "289")
  second.click("Save fare")
  first.click("Approve and put on sale")
  expect first.texts(css(".refusal")) == [asks_for_a_reason]
  expect first.texts(css(".compared-with b"))[0] == "FLEX $289"
}

test "a record that's left open can't be signed after the fare's last booking day" {
  tab = open_tab("/")
  tab.type("Season starts", "2027-03-08")
  tab.type("Season ends", "2027-03-10")
  start_signing(tab)
  tab.type("Reason for approving it anyway", "Just in time")
  wait(16h)
  expect tab.is_disabled("Approve and put on sale")
  expect tab.texts(css(".record .headline")) == ["No trip can use this fare."]
}

const holidays = " but NOT on holidays"

test "a reason that's too long stays whole in its field, and isn't signed until it's shortened" {
  tab = open_tab("/")
  start_signing(tab, by: "Pat")
  tab.paste("Reason for approving it anyway", "x".repeat(495) + holidays)
  expect tab.value("Reason for approving it anyway").size == 515
  tab.click("Approve and put on sale")
  expect tab.texts(css(".refusal"))
    == ["A reason or a note can have at most 500 characters, and this one has 515."]
  expect tab.stored(:local, "desk") is none
  tab.type("Reason for approving it anyway", "x".repeat(480) + holidays)
  tab.click("Approve and put on sale")
  expect tab.texts(css(".signature"))
    == ["Approved by Pat on Mar 1, 2027. “{"x".repeat(480)} but NOT on holidays”"]
}

test "a note or a name that's too long is refused too, and a name at the limit is recorded whole" {
  tab = open_fenced()
  start_signing(tab, by: "Pat")
  tab.paste("Note (optional)", "x".repeat(501))
  tab.click("Approve and put on sale")
  expect tab.texts(css(".refusal"))
    == ["A reason or a note can have at most 500 characters, and this one has 501."]
  tab.type("Note (optional)", "")
  tab.type("Approved by", "P".repeat(61))
  tab.click("Approve and put on sale")
  expect tab.texts(css(".refusal"))
    == ["The signer's name can have at most 60 characters, and this one has 61."]
  tab.type("Approved by", "P".repeat(60))
  tab.click("Approve and put on sale")
  expect tab.texts(css(".signature b")) == ["P".repeat(60)]
}

test "spaces at either end of a name or a note aren't counted or recorded" {
  tab = open_fenced()
  name = "P".repeat(60)
  start_signing(tab, by: "  {name}  ")
  tab.paste("Note (optional)", " ".repeat(600) + "ok")
  tab.click("Approve and put on sale")
  expect tab.texts(css(".signature")) == ["Approved by {name} on Mar 1, 2027. “ok”"]
  desk = json.decode<Desk>(tab.stored(:local, "desk") else "")
  expect desk.approvals.map(it => (it.signature.by, it.signature.reason)) == [(name, "ok")]
}

// A browser counts the last of these letters as two, and each has another number of bytes.
test "each field of a signature is recorded whole up to its limit, and refused whole beyond it" {
  set_time_limit(120s)
  (field, limit) =
    each(("Approved by", 60), ("Reason for approving it anyway", 500), ("Note (optional)", 500))
  letter = each("x", "é", "東", "🌴")
  tab = if field == "Note (optional)" { open_fenced() } else { open_tab("/") }
  start_signing(tab, by: "Pat")
  tab.type(reason_field(), "Launch")
  for length in [limit * 100, limit + 1, limit] {
    given = letter.repeat(length - 1) + "!"
    tab.type(field, "")
    tab.paste(field, given)
    expect tab.value(field) == given
    tab.click("Approve and put on sale")
    if length > limit {
      expect tab.has_text(css(".refusal"), "at most {limit} characters")
      expect tab.value(field) == given and tab.stored(:local, "desk") is none
    } else {
      (by, reason) = if field == "Approved by" { (given, "Launch") } else { ("Pat", given) }
      expect tab.texts(css(".signature")) == ["Approved by {by} on Mar 1, 2027. “{reason}”"]
    }
  }
}
