import random
import ./draws { draw_saved, market_with_coins, ordinary_market, ordinary_sale }
import ./market { Item, Market, Sale, Stack }
import ./money { Denomination, max_cents }
import ./samples {
  counts, farmers_market, item, little_effort, no_change, saved_in, stack, with_change,
}
import ./splits { Split }
import ./tender { default_effort }

fn limited(
  limit: Cents,
  basket: List<Item>,
  wallet: List<Stack>,
  effort: Size = default_effort,
) -> Split {
  tender.split(farmers_market(), Sale { basket, wallet, forfeit_limit: limit }, effort)
}

test "the nickel is paid in cash, unless the limit allows all of the forfeit" {
  kept = limited(each(0, 100, 494), [item("produce", 505)], [stack(2, "senior", 500)])
  expect (counts(kept), kept.cash_due(), kept.cost_of_limit) == ([1], 5, 5)

  spent = limited(495, [item("produce", 505)], [stack(2, "senior", 500)])
  expect (counts(spent), spent.cash_due(), spent.cost_of_limit) == ([2], 0, 0)
}

test "a cent off the limit can call for quite different pieces" {
  wallet: List<Stack> = [stack(1, "senior", 500), stack(3, "match", 200)]
  expect counts(limited(70, [item("produce", 630)], wallet)) == [1, 1]
  expect counts(limited(69, [item("produce", 630)], wallet)) == [0, 3]
}

test "the limit is on the whole sale, and goes where it saves the most cash" {
  basket: List<Item> = [item("produce", 140), item("honey", 430)]
  answer = limited(100, basket, [stack(1, "match", 200), stack(1, "senior", 500)])
  expect (counts(answer), answer.cash_due(), answer.forfeited()) == ([0, 1], 70, 0)

  apart: List<Item> = [item("produce", 140), item("bread", 430)]
  both: List<Stack> = [stack(1, "match", 200), stack(1, "snap", 500)]
  expect counts(limited(129, apart, both)) == [0, 1]
  expect counts(limited(130, apart, both)) == [1, 1]
}

test "change doesn't count toward the limit" {
  wallet: List<Stack> = [stack(1, "senior", 500), stack(1, "health", 500)]
  answer = limited(0, [item("dairy", 125), item("honey", 40)], wallet)
  expect (counts(answer), answer.change(), answer.cash_due()) == ([0, 1], 375, 40)
}

test "with no effort the limit is still kept, and the answer says that less cash might do" {
  wallet: List<Stack> = [stack(1, "senior", 500), stack(3, "senior", 300)]
  hurried = limited(0, [item("honey", 650)], wallet, effort: 0)
  expect (hurried.cash_due(), hurried.forfeited(), hurried.is_lowest_cash) == (150, 0, false)

  answer = limited(0, [item("honey", 650)], wallet)
  expect (answer.cash_due(), answer.forfeited(), answer.is_lowest_cash) == (50, 0, true)
}

test "whole dollars aren't searched for the odd cents that they can't make" {
  wallet: List<Stack> = [stack(1 << 56, "match", 100), stack(1 << 56, "snap", 100)]
  answer = limited(49, [item("produce", max_cents - 50)], wallet, effort: 0)
  expect (answer.cash_due(), answer.is_lowest_cash) == (50, true)
}

test "nor are they when a voucher that gives change can only buy other goods" {
  wallet: List<Stack> = [stack(99, "senior", 300), stack(99, "snap", 100), stack(1, "health", 500)]
  var market = farmers_market()
  market.kinds["health"] = with_change([500], ["soap"])
  sale = Sale { basket: [item("honey", 9037), item("soap", 250)], wallet, forfeit_limit: 0 }
  answer = tender.split(market, sale, effort: 0)
  expect (answer.cash_due(), answer.is_lowest_cash) == (37, true)
}

test "but a voucher that gives change can make up the odd cents on the same goods" {
  var market = farmers_market()
  market.kinds["health"] = with_change([100], ["produce"])
  market.kinds["snap"] = no_change([1000], ["bread"])
  basket: List<Item> = [item("produce", 650), item("bread", 10)]
  wallet: List<Stack> = [
    stack(1, "senior", 500),
    stack(2, "senior", 300),
    stack(1, "health", 100),
    stack(1, "snap", 1000),
  ]
  answer = tender.split(market, Sale { basket, wallet, forfeit_limit: 0 })
  expect (counts(answer), answer.cash_due(), answer.change()) == ([0, 2, 1, 0], 10, 50)
}

test "the lowest cash is known for thousands of ordinary sales, at markets of all sorts" {
  set_time_limit(120s)
  values: List<Denomination> = each([100], [100, 200, 300, 400, 500, 1000], [25, 50, 100, 200, 500])
  var rng = random.new(1)
  for _ in 0..2000 {
    market = ordinary_market(edit rng, values)
    var sale = ordinary_sale(edit rng, market)
    sale.forfeit_limit = rng.below(2) * rng.below(100)
    expect tender.split(market, sale).is_lowest_cash
  }
}

test "a limit is settled with few coins or many, and holding more never costs cash" {
  set_time_limit(120s)
  kinds: Size = each(5, 8)
  coins: List<Denomination> = each([25], [1, 5, 10, 25])
  var rng = random.new(1)
  for _ in 0..150 {
    market = market_with_coins(edit rng, kinds, coins)
    var sale = ordinary_sale(edit rng, market)
    sale.forfeit_limit = rng.below(2) * rng.below(25)
    sale.saved_kinds = draw_saved(edit rng, market)
    var fewer = copy sale
    for edit held in fewer.wallet {
      if held.value < 100 { held.count = min(held.count, rng.below(12)) }
    }

    answers = [sale, fewer].map(it => tender.split(market, it, little_effort))
    if answers[0].is_lowest_cash { expect answers[0].cash_due() <= answers[1].cash_due() }

    // Eight kinds with thousands of pennies can take more than even the usual effort.
    if kinds == 8 and coins.has(1) { continue }
    expect answers.all(it => it.is_lowest_cash and it.is_least_waste and it.is_least_saved)
  }
}

test "so it is for any dozen items, with the wallet that once got a needless warning" {
  set_time_limit(120s)
  var market = Market { goods: Set.of(["bread", "dairy", "eggs", "honey", "meat"]), kinds: Map() }
  market.kinds["baker"] = no_change([25, 200], ["bread", "honey"])
  market.kinds["health"] = with_change([200], ["eggs", "meat"])
  market.kinds["kids"] = no_change([25, 100], ["bread", "dairy"])
  market.kinds["farm"] = no_change([25, 200], ["eggs"])
  market.kinds["snap"] = no_change([200, 500], ["bread", "dairy", "honey", "meat"])
  wallet: List<Stack> = [
    stack(7, "baker", 25),
    stack(11, "baker", 200),
    stack(7, "health", 200),
    stack(3, "kids", 25),
    stack(21, "kids", 100),
    stack(5, "farm", 25),
    stack(8, "farm", 200),
    stack(7, "snap", 200),
    stack(2, "snap", 500),
  ]
  var rng = random.new(1)
  for _ in 0..200 {
    basket = List.filled_by(12, _ => item(market.goods.keys()[rng.below(3)], 100 + rng.below(601)))
    answer = tender.split(market, Sale { basket, wallet, forfeit_limit: 0 }, little_effort / 10)
    expect answer.is_lowest_cash and answer.is_least_waste
  }
}

// The most that five kinds can pay with these totals. Some of them pay for all that they may buy,
// and the rest spend all that they have. `costs` has what each set of kinds may buy, by its bits.
fn most_paid(costs: [Int], totals: [Int]) -> Int {
  var most = Int.max_value()
  for subset, cost in costs {
    var paid = cost
    for at, total in totals {
      if ((subset >> at) & 1) == 0 { paid += total }
    }

    most = min(most, paid)
  }

  most
}

// The least cash, then forfeit, then saved value and then change, of every mix of pieces that keeps
// within the limit.
fn best_of_every_mix(market: Market, sale: Sale, limit: Int) -> (Int, Int, Int, Int) {
  names = market.kinds.keys()
  costs = List.filled_by(32, subset => {
    chosen = [0, 1, 2, 3, 4].filter(at => ((subset >> at) & 1) == 1)
    bought = sale.basket.filter(it => chosen.any(at => market.may_buy(names[at], it.goods)))
    bought.sum(it => it.price)
  })

  var mixes = Set.of([[0; 5]])
  for held in sale.wallet {
    at = names.find(held.kind) else panic("the sale was drawn from the market")
    for _ in 0..held.count {
      for mix in mixes.keys() {
        var larger = copy mix
        larger[at] += held.value
        mixes.add(larger)
      }
    }
  }

  kinds = market.kinds.values()
  outcomes = mixes.map(mix => {
    tokens = List.filled_by(5, at => if kinds[at].gives_change { 0 } else { mix[at] })
    forfeited = tokens.sum() - most_paid(costs, tokens)
    paid = most_paid(costs, mix)
    saved = List.filled_by(5, at => if sale.saved_kinds.has(names[at]) { mix[at] } else { 0 })
    (sale.basket.sum(it => it.price) - paid, forfeited, saved.sum(), mix.sum() - paid - forfeited)
  })

  outcomes.filter(outcome => outcome.1 <= limit).min() else panic("keeping every piece is a mix")
}

// The model's prices are too few cents to fall between the pieces' common steps.
test "five kinds of whole dollars pay for odd cents as well as any mix of them could" {
  set_time_limit(120s)
  (seed, is_saving) = each((1, false), (2, false), (3, true), (4, true))
  var rng = random.new(u64(seed))
  for _ in 0..1000 {
    market = ordinary_market(edit rng, [100, 200, 300, 500, 700, 1000])
    var sale = ordinary_sale(edit rng, market)
    sale.basket.truncate(1 + rng.below(5))
    for edit held in sale.wallet { held.count = rng.below(3) }
    limit = rng.below(2) * rng.below(100)
    sale.forfeit_limit = limit
    if is_saving { sale.saved_kinds = draw_saved(edit rng, market) }
    answer = tender.split(market, sale)
    expect (answer.cash_due(), answer.forfeited(), saved_in(sale, answer), answer.change())
      == best_of_every_mix(market, sale, limit)
  }
}
