import ./market { Item, Stack }
import ./money { max_cents }
import ./samples { farmers_market, item, no_change, sale, stack }
import ./splits { Payment, Tender }

fn split_of(basket: List<Item>, wallet: List<Stack>) -> Split {
  split(farmers_market(), sale(basket, wallet))
}

test "spending the flexible token first would leave the bread to cash" {
  answer = split_of(
    [item("produce", 500), item("bread", 500)],
    [stack(1, "snap", 500), stack(5, "match", 100)],
  )
  expect answer.cash_due() == 0
  expect answer.payments
    == [Payment { stack: 0, item: 1, amount: 500 }, Payment { stack: 1, item: 0, amount: 500 }]
}

test "two kinds that are equally restricted share the goods that both may buy" {
  answer = split_of(
    [item("produce", 500), item("honey", 500)],
    [stack(1, "senior", 500), stack(1, "health", 500)],
  )
  expect answer.cash_due() == 0
  expect answer.payments
    == [Payment { stack: 0, item: 1, amount: 500 }, Payment { stack: 1, item: 0, amount: 500 }]
}

test "the excess on a no-change token is forfeited, even to save a cent" {
  answer = split_of([item("produce", 1), item("soap", 300)], [stack(2, "senior", 500)])
  expect answer.tenders == [Tender { count: 1, forfeited: 499 }]
  expect answer.cash == [0, 300]
}

test "change doesn't pay for goods that its voucher can't buy" {
  answer = split_of([item("produce", 100), item("soap", 400)], [stack(1, "health", 500)])
  expect answer.tenders == [Tender { count: 1, change: 400 }]
  expect answer.cash_due() == 400
}

test "a token isn't added to a voucher just to come back in its change" {
  answer = split_of([item("produce", 300)], [stack(1, "match", 200), stack(1, "health", 500)])
  expect answer.tenders == [Tender {}, Tender { count: 1, change: 200 }]
}

test "a token that's needed is spent in full, so the excess is the voucher's change" {
  answer = split_of([item("produce", 501)], [stack(1, "senior", 500), stack(1, "health", 500)])
  expect answer.tenders == [Tender { count: 1 }, Tender { count: 1, change: 499 }]
}

test "one stack pays for several items, and one item is shared with cash" {
  answer = split_of([item("produce", 150), item("produce", 325)], [stack(2, "match", 200)])
  expect answer.payments
    == [Payment { stack: 0, item: 0, amount: 150 }, Payment { stack: 0, item: 1, amount: 250 }]
  expect answer.cash == [0, 75]
}

test "nothing is handed over for an empty basket or a free item, or from an empty wallet" {
  expect split_of([], [stack(3, "health", 500)]).tenders == [Tender {}]
  expect split_of([item("produce", 0)], [stack(3, "health", 500)]).tenders == [Tender {}]
  expect split_of([item("produce", 250)], []).cash == [250]
  expect split_of([], []).cash_due() == 0
}

test "the largest basket is paid from the largest stacks" {
  var market = farmers_market()
  market.kinds["big"] = no_change([1, max_cents - 1], ["soap"])
  wallet: List<Stack> = [stack(1 << 56, "big", max_cents - 1), stack(1 << 56, "big", 1)]
  answer = split(market, sale([item("soap", max_cents)], wallet))
  expect (answer.cash_due(), answer.forfeited()) == (0, 0)
}

test "a sale that the rules don't cover is refused" {
  expect split_of([item("wine", 900)], []) fails :unknown_goods("wine")
}
