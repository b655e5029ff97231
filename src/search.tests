import random
import ./draws { draw_market, draw_sale, draw_saved, ordinary_market, ordinary_sale }
import ./market { Item, Kind, Market, Sale, Stack }
import ./money { Denomination }
import ./samples {
  farmers_market, item, little_effort, no_change, sale, saved_in, stack, with_change,
}
import ./tender

// How many pieces of each stack are handed over.
fn counts(basket: List<Item>, wallet: List<Stack>) -> List<Int> {
  answer = tender.split(farmers_market(), sale(basket, wallet))
  expect answer.is_least_waste
  answer.tenders.map(each => Int(each.count))
}

test "the pieces that fit are found, though neither largest first nor smallest first would" {
  wallet: List<Stack> = [stack(1, "senior", 500), stack(1, "senior", 400), stack(2, "senior", 300)]
  expect counts([item("honey", 800)], wallet) == [1, 0, 1]
  expect counts([item("honey", 600)], wallet) == [0, 0, 2]
}

test "a flexible token is spent if that saves a forfeit" {
  expect counts([item("produce", 700)], [stack(2, "senior", 500), stack(9, "snap", 100)]) == [1, 2]
}

test "taking change is better than forfeiting a cent" {
  expect counts([item("produce", 199)], [stack(1, "match", 200), stack(1, "health", 1000)])
    == [0, 1]
}

test "ties go to the least change, then to the most restricted kind, then to the fewest pieces" {
  produce: List<Item> = [item("produce", 450)]
  expect counts(produce, [stack(1, "health", 1000), stack(1, "health", 500)]) == [0, 1]
  expect counts(produce, [stack(9, "snap", 100), stack(9, "match", 100)]) == [0, 5]
  expect counts(produce, [stack(9, "match", 100), stack(9, "match", 200)]) == [1, 2]
}

test "of two kinds that buy equally many goods, a tie goes to the one that's listed first" {
  var market = farmers_market()
  market.kinds["wic"] = no_change([500], ["produce", "dairy"])
  market.kinds["fmnp"] = no_change([500], ["produce", "honey"])

  // The rules of fmnp are those of senior, so it counts as listed first, with no senior piece held.
  earlier = stack(1, each("senior", "fmnp"), 500)
  later = stack(1, "wic", 500)
  basket: List<Item> = [item("produce", 500)]
  expect tender.split(market, sale(basket, [earlier, later])).tenders[0].count == 1
  expect tender.split(market, sale(basket, [later, earlier])).tenders[1].count == 1
}

test "with no effort the cash is still lowest, and the answer says that it may be wasteful" {
  shopper = sale([item("honey", 800)], [stack(1, "senior", 500), stack(3, "senior", 300)])
  answer = tender.split(farmers_market(), shopper, effort: 0)
  expect (answer.cash_due(), answer.forfeited(), answer.is_least_waste) == (0, 100, false)
}

test "handfuls that cover less than the wallet could are traded for others that cover just as much" {
  wallet: List<Stack> = [stack(1, "match", 200), stack(3, "senior", 300), stack(9, "snap", 100)]
  purses = Purses(farmers_market(), sale([item("produce", 900)], wallet))
  given = [(0, 0), (0, 0), (5, 500)].map(((count, total)) => Handful { counts: [count], total })
  choice = choose(purses, given, tender.default_effort)
  expect totals(choice.handfuls) == [200, 300, 0] and choice.is_least_waste
}

test "whole dollars aren't searched for the odd cents that they can't make" {
  basket: List<Item> = [item("produce", 9037), item("honey", 2500), item("dairy", 3000)]
  wallet: List<Stack> = [
    stack(50, "match", 100),
    stack(20, "senior", 300),
    stack(99, "snap", 100),
    stack(9, "health", 500),
  ]
  answer = tender.split(farmers_market(), sale(basket, wallet), effort: 20_000)
  expect (answer.forfeited(), answer.change(), answer.is_least_waste) == (0, 63, true)
}

test "a card's balance, held as cents, doesn't keep the search from the vouchers that fit" {
  var market = farmers_market()
  market.kinds["card"] = no_change([1], ["bread", "dairy"])
  market.kinds["wic"] = no_change([100], ["bread", "dairy"])
  wallet: List<Stack> = [
    stack(1, "senior", 500),
    stack(3, "senior", 300),
    stack(80, "wic", 100),
    stack(20_000, "card", 1),
  ]
  answer = tender.split(market, sale([item("honey", 800), item("dairy", 12_050)], wallet))
  expect (answer.forfeited(), answer.is_least_waste) == (0, true)
  expect answer.tenders.map(each => Int(each.count)) == [1, 1, 80, 4050]
}

test "thousands of pieces for other goods don't change how the rest of a sale is paid" (seed: u64) {
  var rng = random.new(seed)
  var market = draw_market(edit rng)
  var shopper = draw_sale(edit rng, market)
  if each(false, true) { shopper.saved_kinds = draw_saved(edit rng, market) }
  alone = tender.split(market, shopper)

  values = [1, 5, 25, 100, 500]
  market.goods.add("meat")
  market.kinds["card"] = no_change(values.map(value => Denomination(value)), ["meat"])
  shopper.basket.push(item("meat", rng.below(20_000)))
  for _ in 0..=rng.below(4) {
    shopper.wallet.push(stack(rng.below(20_000), "card", values[rng.below(values.size)]))
  }

  answer = tender.split(market, shopper)
  expect answer.is_least_waste
  expect answer.tenders[..alone.tenders.size] == alone.tenders[..]
}

// Nine programs at one market, with what each may buy.
fn busy_market() -> Market {
  var market = farmers_market()
  market.kinds["kids"] = no_change([200], ["produce"])
  market.kinds["fmnp"] = no_change([400], ["produce"])
  market.kinds["rx"] = no_change([500], ["produce"])
  market.kinds["wic"] = no_change([100], ["dairy", "bread"])
  market.kinds["credit"] = with_change([500], market.goods.keys())
  market
}

// A sale of up to `most` items, with up to that many pieces in each stack.
fn busy_sale(edit rng: random.Rng, market: Market, most: Int) -> Sale {
  goods = market.goods.keys() + ["produce", "produce"]
  var shopper = sale([], [])
  for _ in 0..=rng.below(most) {
    shopper.basket.push(item(goods[rng.below(goods.size)], 100 + rng.below(1100)))
  }

  for name, kind in market.kinds {
    if rng.below(5) == 0 { continue }
    for value in kind.denominations { shopper.wallet.push(stack(rng.below(most + 1), name, value)) }
  }

  shopper
}

test "the search finishes for two thousand full baskets and fat wallets" {
  set_time_limit(120s)
  market = busy_market()
  var rng = random.new(1)
  for _ in 0..2000 {
    shopper = busy_sale(edit rng, market, most: 40)
    answer = tender.split(market, shopper)
    expect answer.is_least_waste

    // A search that's cut short has to pass the audit too.
    expect tender.split(market, shopper, effort: 20_000).cash_due() == answer.cash_due()
  }
}

// The test above found this sale. The soap takes all of the credit, so there can be no change.
test "odd cents are known to be forfeited when the vouchers that give change are all needed" {
  basket: List<Item> = [
    item("produce", 11_057),
    item("dairy", 971),
    item("bread", 2503),
    item("honey", 1023),
    item("soap", 4299),
  ]
  wallet: List<Stack> = [
    stack(15, "snap", 100),
    stack(24, "snap", 500),
    stack(38, "match", 100),
    stack(29, "match", 200),
    stack(26, "senior", 300),
    stack(22, "senior", 400),
    stack(9, "senior", 500),
    stack(28, "rx", 500),
    stack(29, "wic", 100),
    stack(8, "credit", 500),
  ]
  answer = tender.split(busy_market(), sale(basket, wallet))
  expect (answer.cash_due(), answer.forfeited(), answer.is_least_waste) == (299, 46, true)
}

// The same as `counts`, with one kind saved. Kids is like match, and gift is like health.
fn counts_saving(kind: Text, basket: List<Item>, wallet: List<Stack>) -> List<Int> {
  var market = farmers_market()
  market.kinds["kids"] = no_change([100, 200], ["produce"])
  market.kinds["gift"] = with_change([500, 1000], ["produce", "dairy"])
  shopper = Sale { basket, wallet, saved_kinds: Set.of([kind]) }
  tender.split(market, shopper).tenders.map(each => Int(each.count))
}

test "a saved kind is handed over if the other pieces would forfeit more" {
  wallet: List<Stack> = [stack(2, "match", 200), stack(1, "senior", 500)]
  expect counts_saving("match", [item("produce", 400)], wallet) == [2, 0]
}

test "a kind is saved before another with the same rules, even if that takes more pieces" {
  wallet: List<Stack> = [stack(3, "match", 200), stack(4, "kids", 100)]
  expect counts_saving("match", [item("produce", 600)], wallet) == [1, 4]
}

test "or more change" {
  wallet: List<Stack> = [stack(1, "health", 500), stack(1, "gift", 1000)]
  expect counts_saving("health", [item("dairy", 400)], wallet) == [0, 1]
}

test "saving is settled for two thousand sales of up to a dozen items, with nine kinds" {
  set_time_limit(120s)
  market = busy_market()
  var rng = random.new(1)
  for _ in 0..2000 {
    var shopper = busy_sale(edit rng, market, most: 12)
    shopper.saved_kinds = draw_saved(edit rng, market)
    expect tender.split(market, shopper).is_least_saved
  }
}

test "a card's balance, held as cents, is spent before saved dollars with the same rules" {
  var market = farmers_market()
  market.kinds["card"] = no_change([1], ["bread", "dairy"])
  market.kinds["wic"] = no_change([100], ["bread", "dairy"])
  (kind, balance, expected) =
    each(("wic", 20_000, [0, 12_050]), ("wic", 10_000, [21, 9950]), ("card", 20_000, [80, 4050]))
  wallet: List<Stack> = [stack(80, "wic", 100), stack(balance, "card", 1)]
  shopper = Sale { basket: [item("dairy", 12_050)], wallet, saved_kinds: Set.of([kind]) }
  expect tender.split(market, shopper).tenders.map(each => Int(each.count)) == expected
}

test "saving is settled for ordinary sales, whether in dollars, coins or a card's cents" {
  set_time_limit(120s)
  values: List<Denomination> = each([100, 200, 500], [5, 10, 25, 100, 500], [1, 25, 100, 200, 500])
  var rng = random.new(1)
  for _ in 0..500 {
    market = ordinary_market(edit rng, values)
    shopper = Sale { ..ordinary_sale(edit rng, market), saved_kinds: draw_saved(edit rng, market) }
    answer = tender.split(market, shopper, little_effort)
    expect answer.is_least_waste and answer.is_least_saved
  }
}

test "so it is when every kind has a few coins, too few to make up most amounts" {
  set_time_limit(120s)
  var rng = random.new(1)
  for _ in 0..300 {
    var market = ordinary_market(edit rng, [200])
    var shopper = ordinary_sale(edit rng, market)
    shopper.saved_kinds = draw_saved(edit rng, market)
    for name, edit kind in market.kinds {
      coin = [1, 1, 5, 10][rng.below(4)]
      kind.denominations.add(coin)
      shopper.wallet.push(stack(1 + rng.below(12), name, coin))
    }

    answer = tender.split(market, shopper, little_effort / 10)
    expect answer.is_least_waste and answer.is_least_saved
  }
}

test "no saved piece is handed over if the others do as well, whatever a card's balance" {
  set_time_limit(120s)
  var rng = random.new(1)
  for _ in 0..200 {
    var market = ordinary_market(edit rng, [100, 200, 500])
    var shopper = ordinary_sale(edit rng, market)
    shopper.saved_kinds = draw_saved(edit rng, market)

    // The card has the rules of another kind. It may have millions, and so may the basket.
    scale = Int(10).pow(rng.below(6))
    market.kinds["card"] = Kind { ..market.kinds.values()[0], denominations: Set.of([1]) }
    shopper.wallet.push(stack(rng.below(20_000 * scale), "card", 1))
    for edit bought in shopper.basket { bought.price *= scale }

    others = shopper.wallet.filter(held => not shopper.saved_kinds.has(held.kind))
    without = tender.split(market, Sale { ..shopper, wallet: others }, little_effort)
    answer = tender.split(market, shopper, little_effort)
    is_needless =
      (without.cash_due(), without.forfeited()) <= (answer.cash_due(), answer.forfeited())
    expect answer.is_least_saved and is_needless == (saved_in(shopper, answer) == 0)
  }
}

test "bisection chooses the very pieces that a search by flows does" {
  set_time_limit(120s)
  is_saving = each(false, true)
  var rng = random.new(1)
  for _ in 0..1000 {
    var market = ordinary_market(edit rng, [50, 100, 200, 300, 400, 500])
    market.kinds["1"] = Kind { ..market.kinds.values()[0], denominations: Set.of([100, 300, 400]) }
    shopper = Sale { ..ordinary_sale(edit rng, market), saved_kinds: draw_saved(edit rng, market) }
    var purses = Purses(market, shopper)
    var given = purses.everything()
    if is_saving {
      given = choose(purses, given, tender.default_effort).handfuls
      purses.mark_saved(shopper)
    }

    expect bisect_from(purses, given, tender.default_effort, is_saving)
      == find_best(purses, given, tender.default_effort, is_saving)
  }
}

test "saving can be settled when the change isn't, but not when the forfeit isn't" {
  (price, is_known) = each((700, true), (150, false))
  basket: List<Item> = [item("honey", price), item("dairy", 120)]
  wallet: List<Stack> = [stack(9, "senior", 300), stack(9, "senior", 400), stack(1, "health", 500)]
  shopper = Sale { basket, wallet, saved_kinds: Set.of(["health"]) }
  var purses = Purses(farmers_market(), shopper)
  handfuls = choose(purses, purses.everything(), tender.default_effort).handfuls
  purses.mark_saved(shopper)
  saving = keep_saved(purses, Choice { handfuls, is_least_waste: false }, tender.default_effort)
  expect saving.is_least_saved == is_known
}
