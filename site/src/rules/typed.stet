// Reads the words, prices and counts that are typed into any form.
import unicode
import ./fares { Amount, DayCount, Usd }

// Leaves out invisible characters, and any spaces that a page wouldn't show.
pub fn as_shown(typed: Str) -> Text {
  var visible = ""
  for letter in typed.chars {
    if not unicode.is_default_ignorable(letter) { visible.push_char(letter) }
  }

  unicode.words(visible).join(" ")
}

// A comma may only mark the thousands, so "289,50" is refused and not read as $28,950. Nor is "2e2"
// read as $200.
pub fn read_amount(typed: Str) -> Amount? {
  claim every amount: Amount {
    if typed == "{amount}" { result == amount }
  }

  number = typed.trim().strip_prefix("$") else typed.trim()
  if number.has('e') or number.has('E') { return none }
  if number.cut(',') is (thousands, some(rest)) {
    if (try thousands.to_int()) < 1 or rest.cut('.').0.size != 3 or rest.has(',') { return none }
  }

  Amount.of(try Usd.read(number.replace(",", "")))
}

pub fn write_amount(amount: Amount) -> Text { "{amount}".replace(".00", "") }

// A blank is 0. The range is left to the caller, as in `Nights.of(try read_count(typed))`.
pub fn read_count(typed: Str) -> Int? {
  if typed.is_blank() { 0 } else { typed.trim().to_int() }
}

pub fn read_day_count(typed: Str) -> DayCount? { DayCount.of(try read_count(typed)) }

pub spec fn says_count(typed: Str, count: Int) -> Bool {
  if typed.is_blank() { count == 0 } else { parsed_int(typed.trim()) == count }
}
