test "prices are read as people write them" {
  expect read_amount(" $1,180.50 ") == 1180.50 and read_amount("289") == 289
  expect read_amount(each("289,50", "1,000,", "0", "-5", "1.005", "100000", "abc", "")) is none
}

test "a stray letter or comma in a price is refused, and not read as another price" {
  expect read_amount(each("2e2", "2E2", "2,5e1", "0,500", ",289", "1.5,000", "1.,000")) is none
}

test "every price in whole dollars is read as it's written, and comes back from its form" {
  for dollars in 1..=99_999 {
    amount = Usd.units(100 * dollars)
    expect read_amount("{dollars}") == amount and read_amount("${dollars.with_commas()}") == amount
    expect write_amount(amount) == "{dollars}"
  }
}
