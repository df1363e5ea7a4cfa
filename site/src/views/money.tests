import test_tabs { BrowserTab, css, open_tab }
import ./helpers { fence }

with test_tabs

const clear: List<Text> = ["Clear", "Only vacationers in the sample would buy this fare"]

fn verdict(tab: BrowserTab) -> List<Text> {
  tab.texts(css(".verdict .stamp")) + tab.texts(css(".verdict h2"))
}

fn figures(tab: BrowserTab) -> List<Text> { tab.texts(css(".money :is(p, li)")) }

fn about(tab: BrowserTab, name: Str) -> List<Text> {
  tab.texts(css(".switcher[aria-label='{name}'] .who :is(small, .net)"))
}

test "the sample loses money, and each traveler and suggestion has a net" {
  tab = open_tab("/")
  expect figures(tab) == [
    "Net loss of $15,487",
    "312 new passengers bring a gain of $90,168.",
    "786 passengers trade down, at a loss of $105,655.",
  ]
  expect about(tab, "Sales rep") == ["Switches, and saves up to $241", "Net loss of $45,790"]
  expect about(tab, "Executive") == ["Kept out by the advance purchase", "Net $0"]
  expect about(tab, "Weekend couple") == [
    "Buys it, and would otherwise stay home: nothing else suits within their $350 limit",
    "Net gain of $60,112",
  ]
  expect tab.texts(css(".advice .net"))
    == ["Net gain of $54,170", "Net gain of $44,325", "Net gain of $37,983"]
}

test "a fenced fare gains money, up to the vacationers' limit" {
  tab = open_tab("/")
  fence(tab)
  expect verdict(tab) == clear
  expect figures(tab) == [
    "Net gain of $63,300",
    "260 new passengers bring a gain of $75,140.",
    "296 passengers trade down, at a loss of $11,840.",
  ]
  tab.type("Price, $", "350")
  expect tab.texts(css(".gauge strong")) == ["65", "0"] and figures(tab)[0] == "Net gain of $91,000"
  tab.type("Price, $", "350.01")
  expect verdict(tab) == ["Needs a reason", "No sample vacationer would buy this fare"]
  expect figures(tab)[0] == "Net $0"
  expect about(tab, "Weekend couple") == ["Kept out by their $350 limit", "Net $0"]
}

test "a blocked fare shows no money, nor does its record" {
  tab = open_tab("/")
  tab.type("Min. nights", "31")
  tab.click("Open the approval record")
  expect tab.count(css(".money, .net, .summary li")) == 0
}
