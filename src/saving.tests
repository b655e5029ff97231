import random
import ./draws {
  busy_sale, draw_saved, ordinary_market, ordinary_sale, sale_with_card, sale_with_few_coins,
  sale_with_twin_kinds,
}
import ./market { Item, Sale, Stack }
import ./money { Denomination }
import ./samples {
  busy_market, counts, farmers_market, item, little_effort, no_change, saved_in, stack, with_change,
}
import ./splits { Split }
import ./tender
import ./waste { least_waste }

// Kids is like match, and gift is like health.
fn split_saving(kind: Text, basket: List<Item>, wallet: List<Stack>) -> Split {
  var market = farmers_market()
  market.kinds["kids"] = no_change([100, 200], ["produce"])
  market.kinds["gift"] = with_change([500, 1000], ["produce", "dairy"])
  shopper = Sale { basket, wallet, saved_kinds: Set.of([kind]) }
  tender.split(market, shopper)
}

test "a saved kind is handed over if the other pieces would forfeit more" {
  wallet: List<Stack> = [stack(2, "match", 200), stack(1, "senior", 500)]
  expect counts(split_saving("match", [item("produce", 400)], wallet)) == [2, 0]
}

test "a kind is saved before another with the same rules, even if that takes more pieces" {
  wallet: List<Stack> = [stack(3, "match", 200), stack(4, "kids", 100)]
  expect counts(split_saving("match", [item("produce", 600)], wallet)) == [1, 4]
}

test "or more change" {
  wallet: List<Stack> = [stack(1, "health", 500), stack(1, "gift", 1000)]
  expect counts(split_saving("health", [item("dairy", 400)], wallet)) == [0, 1]
}

test "saving is settled for two thousand sales of up to a dozen items, with nine kinds" {
  set_time_limit(120s)
  market = busy_market()
  var rng = random.new(1)
  for _ in 0..2000 {
    var shopper = busy_sale(edit rng, market, most: 12)
    shopper.saved_kinds = draw_saved(edit rng, market)
    expect tender.split(market, shopper).is_least_saved
  }
}

test "a card's balance, held as cents, is spent before saved dollars with the same rules" {
  var market = farmers_market()
  market.kinds["card"] = no_change([1], ["bread", "dairy"])
  market.kinds["wic"] = no_change([100], ["bread", "dairy"])
  (kind, balance, expected) =
    each(("wic", 20_000, [0, 12_050]), ("wic", 10_000, [21, 9950]), ("card", 20_000, [80, 4050]))
  wallet: List<Stack> = [stack(80, "wic", 100), stack(balance, "card", 1)]
  shopper = Sale { basket: [item("dairy", 12_050)], wallet, saved_kinds: Set.of([kind]) }
  expect counts(tender.split(market, shopper)) == expected
}

test "saving is settled for ordinary sales, whether in dollars, coins or a card's cents" {
  set_time_limit(120s)
  values: List<Denomination> = each([100, 200, 500], [5, 10, 25, 100, 500], [1, 25, 100, 200, 500])
  var rng = random.new(1)
  for _ in 0..500 {
    market = ordinary_market(edit rng, values)
    shopper = Sale { ..ordinary_sale(edit rng, market), saved_kinds: draw_saved(edit rng, market) }
    answer = tender.split(market, shopper, little_effort)
    expect answer.is_least_waste and answer.is_least_saved
  }
}

test "so it is when every kind has a few coins, too few to make up most amounts" {
  set_time_limit(120s)
  var rng = random.new(1)
  for _ in 0..300 {
    (market, shopper) = sale_with_few_coins(edit rng)
    answer = tender.split(market, shopper, little_effort / 10)
    expect answer.is_least_waste and answer.is_least_saved
  }
}

test "no saved piece is handed over if the others do as well, whatever a card's balance" {
  set_time_limit(120s)
  var rng = random.new(1)
  for _ in 0..200 {
    (market, shopper) = sale_with_card(edit rng)
    others = shopper.wallet.filter(held => not shopper.saved_kinds.has(held.kind))
    without = tender.split(market, Sale { ..shopper, wallet: others }, little_effort)
    answer = tender.split(market, shopper, little_effort)
    is_needless =
      (without.cash_due(), without.forfeited()) <= (answer.cash_due(), answer.forfeited())
    expect answer.is_least_saved and is_needless == (saved_in(shopper, answer) == 0)
  }
}

test "bisection chooses the very pieces that the first search for saving does" {
  set_time_limit(120s)
  var rng = random.new(1)
  for _ in 0..1000 {
    (market, shopper) = sale_with_twin_kinds(edit rng)
    var purses = Purses(market, shopper)
    given = least_waste(purses, purses.everything(), tender.default_effort).handfuls
    purses.mark_saved(shopper)
    bisected = bisect_saved(purses, given, tender.default_effort)
    searched = least_saved(purses, given, tender.default_effort)
    expect bisected.handfuls == searched.handfuls
    expect bisected.settled.has(:saved) and searched.settled.has(:saved)
  }
}
