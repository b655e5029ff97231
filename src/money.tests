test "amounts are read as a cashier would type them" {
  expect read_dollars(each("4.5", "4.50", "$4.50", "04.50")) == 450
  expect read_dollars(each("4", "4.", "4.00")) == 400
  expect read_dollars(".05") == 5
  expect read_dollars("40000000") == max_cents
}

test "a misshapen amount, a fraction of a cent or too large an amount is refused" {
  expect read_dollars(each("", ".", "$", "-1", "+1", "1e2", "4,50", "4.505", "1.2.3")) is none
  expect read_dollars(each("40000000.01", "99999999999999999999")) is none
}

expect dollars(5) == "$0.05"
expect dollars(120_450) == "$1,204.50"

test "an amount reads back, apart from its commas" (cents: Cents) {
  expect read_dollars(dollars(cents).replace(",", "")) == cents
}
