import ../rules/helpers { one_way }

test "a pair's refund terms cover both tickets" {
  with_fee = Fare { ..one_way("A", 100), refund: :less_fee(25) }
  expect refunds(:pair(with_fee, with_fee)) == "Refundable less $25 each"
  expect refunds(:pair(one_way("B", 90), with_fee)) == "Nonrefundable + Refundable less $25"
  expect refunds(:pair(with_fee, Fare { ..with_fee, price: 25 }))
    == "Refundable less $25 + Nothing back after a $25 fee"
}
