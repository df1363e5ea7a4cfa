import ./fares { Refund }
import ./helpers { one_way, round_trip }

fn single(refund: Refund) -> Offer { :single(Fare { ..round_trip("R", 300), refund }) }

fn pair(out: Refund, home: Refund) -> Offer {
  :pair(Fare { ..one_way("A", 200), refund: out }, Fare { ..one_way("B", 200), refund: home })
}

test "single tickets are ranked from nonrefundable to fully refundable" {
  ranked: List<Refund> = [:nonrefundable, :less_fee(299), :less_fee(100), :less_fee(50), :in_full]
  (a, b) = (each(0..5), each(0..5))
  expect is_no_worse(single(ranked[a]), single(ranked[b])) == (a >= b)
}

test "a pair pays a fee on each ticket" {
  both_fees = pair(:less_fee(50), :less_fee(50))
  expect not is_no_worse(both_fees, single(:less_fee(75)))
  expect is_no_worse(both_fees, single(:less_fee(100)))
  expect is_no_worse(single(:less_fee(75)), both_fees)
}

test "a pair with one refundable ticket is between the two extremes" {
  mixed = pair(:in_full, :nonrefundable)
  expect is_no_worse(mixed, single(:nonrefundable)) and is_no_worse(single(:in_full), mixed)
  expect not is_no_worse(single(:nonrefundable), mixed) and not is_no_worse(mixed, single(:in_full))
  expect not is_refundable(mixed)
}

test "a fee counts only up to the price of its ticket" {
  expect not is_no_worse(single(:less_fee(250)), pair(:less_fee(900), :in_full))
  expect not is_refundable(single(:less_fee(300))) and is_refundable(single(:less_fee(299)))
}

test "a fee that takes the whole price ranks with a nonrefundable ticket, in a pair too" {
  eaten = Refund.less_fee(each(300, 500))
  (same, nonrefundable) = each(
    (single(eaten), single(:nonrefundable)),
    (pair(eaten, :in_full), pair(:nonrefundable, :in_full)),
  )

  other = single(each(Refund.nonrefundable, Refund.less_fee(150), Refund.in_full))
  expect is_no_worse(same, other) == is_no_worse(nonrefundable, other)
  expect is_no_worse(other, same) == is_no_worse(other, nonrefundable)
  expect not is_refundable(same)
}
