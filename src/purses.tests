import ./samples { farmers_market, item, no_change, sale, stack, with_change }

fn needed_totals(purses: Purses) -> List<Int> {
  var handfuls = purses.everything()
  purses.put_back_spares(edit handfuls)
  totals(handfuls)
}

test "no-change kinds come first, the most restricted first, each with its largest pieces first" {
  wallet = [
    stack(1, "health", 500),
    stack(1, "snap", 100),
    stack(1, "match", 100),
    stack(0, "senior", 300),
    stack(1, "match", 200),
  ]
  purses = Purses(farmers_market(), sale([item("produce", 900)], copy wallet))
  expect purses.all.map(purse => purse.stacks.map(held => held.position)) == [[4, 2], [1], [0]]
}

test "spare pieces go back, the flexible ones first" {
  purses = Purses(
    farmers_market(),
    sale(
      [item("produce", 600), item("bread", 250)],
      [stack(9, "snap", 100), stack(2, "match", 200)],
    ),
  )
  expect needed_totals(purses) == [400, 500]
}

test "a huge stack doesn't overflow" {
  purses = Purses(farmers_market(), sale([item("bread", 1200)], [stack(1 << 56, "snap", 500)]))
  expect needed_totals(purses) == [1500]
}

test "a no-change token is used up before a voucher that gives change" {
  purses = Purses(
    farmers_market(),
    sale([item("produce", 600)], [stack(1, "health", 500), stack(1, "senior", 500)]),
  )
  expect purses.spending(purses.everything()) == [500, 100]
}

test "kinds share a purse only if they buy the same goods and treat change alike" {
  var market = farmers_market()
  market.kinds["kids"] = no_change([1000], ["honey", "produce"])
  market.kinds["gift"] = with_change([500], ["produce", "honey"])
  wallet = [stack(1, "senior", 500), stack(1, "gift", 500), stack(1, "kids", 1000)]
  purses = Purses(market, sale([item("produce", 900)], copy wallet))
  expect purses.all.map(purse => purse.stacks.map(held => held.position)) == [[2, 0], [1]]
}
