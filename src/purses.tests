import random
import ./draws { draw_limit, draw_market, draw_sale, draw_saved }
import ./market { Stack }
import ./samples { farmers_market, item, no_change, sale, saved_in, stack, with_change }
import ./tender

fn needed_totals(purses: Purses) -> List<Int> {
  var handfuls = purses.everything()
  purses.put_back_spares(edit handfuls)
  totals(handfuls)
}

test "no-change kinds come first, the most restricted first, each with its largest pieces first" {
  wallet = [
    stack(1, "health", 500),
    stack(1, "snap", 100),
    stack(1, "match", 100),
    stack(0, "senior", 300),
    stack(1, "match", 200),
  ]
  purses = Purses(farmers_market(), sale([item("produce", 900)], copy wallet))
  expect purses.all.map(purse => purse.lots.flat_map(lot => lot.positions)) == [[4, 2], [1], [0]]
}

test "spare pieces go back, the flexible ones first" {
  purses = Purses(
    farmers_market(),
    sale(
      [item("produce", 600), item("bread", 250)],
      [stack(9, "snap", 100), stack(2, "match", 200)],
    ),
  )
  expect needed_totals(purses) == [400, 500]
}

test "a huge stack doesn't overflow" {
  purses = Purses(farmers_market(), sale([item("bread", 1200)], [stack(1 << 56, "snap", 500)]))
  expect needed_totals(purses) == [1500]
}

test "many huge stacks of the same piece don't overflow" {
  wallet = List.filled(1000, stack(1 << 56, "snap", 500))
  expect needed_totals(Purses(farmers_market(), sale([item("bread", 1200)], wallet))) == [1500]
}

test "a no-change token is used up before a voucher that gives change" {
  purses = Purses(
    farmers_market(),
    sale([item("produce", 600)], [stack(1, "health", 500), stack(1, "senior", 500)]),
  )
  expect purses.spending(purses.everything()) == [500, 100]
}

test "kinds share a purse only if they buy the same goods and treat change alike" {
  var market = farmers_market()
  market.kinds["kids"] = no_change([1000], ["honey", "produce"])
  market.kinds["gift"] = with_change([500], ["produce", "honey"])
  wallet = [stack(1, "senior", 500), stack(1, "gift", 500), stack(1, "kids", 1000)]
  purses = Purses(market, sale([item("produce", 900)], copy wallet))
  expect purses.all.map(purse => purse.lots.flat_map(lot => lot.positions)) == [[2, 0], [1]]
}

// The same pieces, in any order, on lines that each have any number of them.
fn retyped(edit rng: random.Rng, wallet: [Stack]) -> List<Stack> {
  var lines = List<Stack>()
  for held in wallet {
    var left: Int = held.count
    while left > 0 {
      count = rng.below(left + 1)
      lines.push(Stack { ..held, count })
      left -= count
    }
  }

  rng.shuffle(edit lines)
  lines
}

// What the shopper pays, loses and keeps, and what they're told of it.
fn outcome(market: Market, shopper: Sale, effort: Size) -> (List<Int>, List<Bool>) {
  split = tender.split(market, shopper, effort)
  amounts = [split.cash_due(), split.forfeited(), saved_in(shopper, split), split.change()]
  (copy amounts, [split.is_lowest_cash, split.is_least_waste, split.is_least_saved])
}

test "how a wallet is typed makes no difference, wherever the searches stop" {
  set_time_limit(120s)
  var rng = random.new(1)
  for _ in 0..5000 {
    market = draw_market(edit rng)
    var shopper = draw_sale(edit rng, market)
    shopper.forfeit_limit = draw_limit(edit rng)
    shopper.saved_kinds = draw_saved(edit rng, market)
    other = Sale { ..shopper, wallet: retyped(edit rng, shopper.wallet) }
    for effort in [0, rng.below(1000), rng.below(5000), tender.default_effort] {
      expect outcome(market, other, effort) == outcome(market, shopper, effort)
    }
  }
}
