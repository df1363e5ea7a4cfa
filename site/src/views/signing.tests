import test_tabs { BrowserTab, css, open_tab, role, wait }
import ./helpers {
  approve, approve_with_no_reason, asks_for_a_reason, open_fenced, reason_field, start_signing,
}

with test_tabs

test "the record lists the undercut fares, the contradictions and who could switch" {
  tab = open_tab("/")
  tab.click("Open the approval record")
  expect tab.texts(css(".record .terms"))
    == ["Round trip · Jun 1 – Aug 31, 2027 · Book 7 days ahead · 2 to 30 nights · Nonrefundable"]
  expect tab.texts(css(".summary li")) == [
    "It would take 152 of the 161 sample vacation trips.",
    "It would take 98 of the 242 sample business trips.",
    "This fare loses money: it gives up more on those who trade down than new passengers bring.",
    "For trips in its season, it's better in every way than STAY.",
    "312 new passengers bring a gain of $90,168.",
    "786 passengers trade down, at a loss of $105,655.",
    "Net loss of $15,487.",
  ]
  expect tab.texts(css(".undercut code"))
    == ["STAY", "HALF + HOP", "HOP + HALF", "MAIN", "HALF + HALF", "BIZ", "FLEX"]
  expect tab.texts(css(".as-cheap code")) == ["HOP + HOP"]
  expect tab.count(css(".undercut .ticket")) == 7
  expect tab.texts(css(".record .business > p"))[0] == "Sales rep · 38 of 77 business trips"
  expect tab.texts(css(".contradictions p")) == ["None were found."]
}

test "a blocked fare's record says why, and can't be signed" {
  tab = open_tab("/")
  tab.type("Min. nights", "31")
  tab.click("Open the approval record")
  expect tab.texts(css(".contradictions li"))
    == ["No trip in the season can both last at least 31 nights and last at most 30 nights."]
  expect tab.is_disabled("Approve and put on sale") and tab.count(css(".record .ticket")) == 0
}

test "signing asks for a name and a reason, and keeps them through a visit to the form" {
  tab = open_tab("/")
  tab.click("Open the approval record")
  tab.click("Approve and put on sale")
  expect tab.texts(css(".refusal")) == ["Enter the name of whoever approves it."]
  tab.type("Approved by", "Ada")
  tab.press("escape")
  tab.click("Open the approval record")
  tab.click("Approve and put on sale")
  expect tab.texts(css(".refusal")) == [asks_for_a_reason]
}

test "a code that's on sale, in any case of letters, is refused" {
  tab = open_tab("/")
  tab.type("Code", "flex")
  approve(tab, "Matches a rival")
  expect tab.texts(css(".refusal"))
    == ["A fare with the code FLEX is already on sale. Choose another code."]
}

test "two tabs can't both approve one proposal" {
  (first, second) = (open_tab("/"), open_tab("/"))
  start_signing(second, by: "Bo")
  second.type("Reason for approving it anyway", "Me too")
  approve(first, "Matches a rival")
  expect first.texts(css(".stamp")) == ["Approved"]
  expect second.texts(css(".record .headline")) == ["Existing fares make this one pointless."]
  second.click("Approve and put on sale")
  expect second.has_text(css(".refusal"), "SUNNY is already on sale")
}

test "the record gives the existing fares' terms, so that its examples can be checked" {
  tab = open_tab("/")
  tab.click("Open the approval record")
  listed = tab.texts(css(".compared-with p"))
  expect listed.size == 6
  expect listed[1]
    == "BIZ $640 Round trip · Mar 1, 2027 – Feb 29, 2028 · Book 3 days ahead · Refundable less $100"
}

test "a clear fare is approved with no reason, once it has a code" {
  tab = open_fenced()
  tab.type("Code", " ")
  approve_with_no_reason(tab)
  expect tab.texts(css(".refusal")) == ["Give the fare a code in its form."]
  tab.click("Back to the form")
  tab.type("Code", "new")
  approve_with_no_reason(tab)
  expect tab.texts(css(".signature")) == ["Approved by Ada on Mar 1, 2027."]
}

test "the record lists each term that the others contradict, and they take a reason" {
  tab = open_fenced()
  tab.click("Add blackout dates")
  tab.type("Blackout 1 starts", "2027-05-30")
  tab.type("Blackout 1 ends", "2027-05-31")
  tab.type("Refund terms", "less_fee")
  tab.type("Fee, $", "289")
  approve_with_no_reason(tab)
  expect tab.texts(css(".record .headline")) == ["Some of this fare's terms contradict the rest."]
  expect tab.texts(css(".summary li"))[1..] == [
    "It has 2 terms that the others contradict.",
    "260 new passengers bring a gain of $75,140.",
    "296 passengers trade down, at a loss of $11,840.",
    "Net gain of $63,300.",
  ]
  expect tab.texts(css(".contradictions li")) == [
    "The blackout of May 30 – May 31, 2027 is outside the season.",
    "The fare is sold as refundable, but the fee takes the whole $289.",
  ]
  expect tab.texts(css(".refusal")) == [asks_for_a_reason]
}

test "a clear fare takes a reason once another tab files one that makes it pointless" {
  (first, second) = (open_fenced(), open_tab("/"))
  start_signing(first)
  second.click("Existing fares")
  second.click("Edit FLEX")
  second.type("Price, $", "289")
  second.click("Save fare")
  first.click("Approve and put on sale")
  expect first.texts(css(".refusal")) == [asks_for_a_reason]
  expect first.texts(css(".compared-with b"))[0] == "FLEX $289"
}

test "a record that's left open can't be signed after the fare's last booking day" {
  tab = open_tab("/")
  tab.type("Season starts", "2027-03-08")
  tab.type("Season ends", "2027-03-10")
  start_signing(tab)
  tab.type("Reason for approving it anyway", "Just in time")
  wait(16h)
  expect tab.is_disabled("Approve and put on sale")
  expect tab.texts(css(".record .headline")) == ["No trip can use this fare."]
}

const holidays = " but NOT on holidays"

test "a reason that's too long stays whole in its field, and isn't signed until it's shortened" {
  tab = open_tab("/")
  start_signing(tab, by: "Pat")
  tab.paste("Reason for approving it anyway", "x".repeat(495) + holidays)
  expect tab.value("Reason for approving it anyway").size == 515
  tab.click("Approve and put on sale")
  expect tab.texts(css(".refusal"))
    == ["A reason or a note can have at most 500 characters, and this one has 515."]
  expect tab.stored(:local, "desk") is none
  tab.type("Reason for approving it anyway", "x".repeat(480) + holidays)
  tab.click("Approve and put on sale")
  expect tab.texts(css(".signature"))
    == ["Approved by Pat on Mar 1, 2027. “{"x".repeat(480)} but NOT on holidays”"]
}

test "a note or a name that's too long is refused too, and a name at the limit is recorded whole" {
  tab = open_fenced()
  start_signing(tab, by: "Pat")
  tab.paste("Note (optional)", "x".repeat(501))
  tab.click("Approve and put on sale")
  expect tab.texts(css(".refusal"))
    == ["A reason or a note can have at most 500 characters, and this one has 501."]
  tab.type("Note (optional)", "")
  tab.type("Approved by", "P".repeat(61))
  tab.click("Approve and put on sale")
  expect tab.texts(css(".refusal"))
    == ["The signer's name can have at most 60 characters, and this one has 61."]
  tab.type("Approved by", "P".repeat(60))
  tab.click("Approve and put on sale")
  expect tab.texts(css(".signature b")) == ["P".repeat(60)]
}

// A browser counts the last of these letters as two, and each has another number of bytes.
test "each field of a signature is recorded whole up to its limit, and refused whole beyond it" {
  set_time_limit(120s)
  (field, limit) =
    each(("Approved by", 60), ("Reason for approving it anyway", 500), ("Note (optional)", 500))
  letter = each("x", "é", "東", "🌴")
  tab = if field == "Note (optional)" { open_fenced() } else { open_tab("/") }
  start_signing(tab, by: "Pat")
  tab.type(reason_field(), "Launch")
  for length in [limit * 100, limit + 1, limit] {
    given = letter.repeat(length - 1) + "!"
    tab.type(field, "")
    tab.paste(field, given)
    expect tab.value(field) == given
    tab.click("Approve and put on sale")
    if length > limit {
      expect tab.has_text(css(".refusal"), "at most {limit} characters")
      expect tab.value(field) == given and tab.stored(:local, "desk") is none
    } else {
      (by, reason) = if field == "Approved by" { (given, "Launch") } else { ("Pat", given) }
      expect tab.texts(css(".signature")) == ["Approved by {by} on Mar 1, 2027. “{reason}”"]
    }
  }
}
