import random
import server/scenarios
import ./draws { busy_sale, draw_market, draw_sale, draw_saved, sale_with_twin_kinds }
import ./main { receipt_for }
import ./market { Item, Stack }
import ./money { Denomination }
import ./purses { totals }
import ./samples {
  busy_market, counts, example_rules, farmers_market, item, no_change, sale, stack,
}
import ./splits { Split }
import ./tender

fn settled_split(basket: List<Item>, wallet: List<Stack>) -> Split {
  answer = tender.split(farmers_market(), sale(basket, wallet))
  expect answer.is_least_waste
  answer
}

test "the pieces that fit are found, though neither largest first nor smallest first would" {
  wallet: List<Stack> = [stack(1, "senior", 500), stack(1, "senior", 400), stack(2, "senior", 300)]
  expect counts(settled_split([item("honey", 800)], wallet)) == [1, 0, 1]
  expect counts(settled_split([item("honey", 600)], wallet)) == [0, 0, 2]
}

test "a flexible token is spent if that saves a forfeit" {
  expect counts(
    settled_split([item("produce", 700)], [stack(2, "senior", 500), stack(9, "snap", 100)])
  ) == [1, 2]
}

test "taking change is better than forfeiting a cent" {
  expect counts(
    settled_split([item("produce", 199)], [stack(1, "match", 200), stack(1, "health", 1000)])
  ) == [0, 1]
}

test "ties go to the least change, then to the most restricted kind, then to the fewest pieces" {
  produce: List<Item> = [item("produce", 450)]
  expect counts(settled_split(produce, [stack(1, "health", 1000), stack(1, "health", 500)]))
    == [0, 1]
  expect counts(settled_split(produce, [stack(9, "snap", 100), stack(9, "match", 100)])) == [0, 5]
  expect counts(settled_split(produce, [stack(9, "match", 100), stack(9, "match", 200)])) == [1, 2]
}

test "of two kinds that buy equally many goods, a tie goes to the one that's listed first" {
  var market = farmers_market()
  market.kinds["wic"] = no_change([500], ["produce", "dairy"])
  market.kinds["fmnp"] = no_change([500], ["produce", "honey"])

  // The rules of fmnp are those of senior, so it counts as listed first, with no senior piece held.
  earlier = stack(1, each("senior", "fmnp"), 500)
  later = stack(1, "wic", 500)
  basket: List<Item> = [item("produce", 500)]
  expect tender.split(market, sale(basket, [earlier, later])).tenders[0].count == 1
  expect tender.split(market, sale(basket, [later, earlier])).tenders[1].count == 1
}

test "with no effort the cash is still lowest, and the answer says that it may be wasteful" {
  shopper = sale([item("honey", 800)], [stack(1, "senior", 500), stack(3, "senior", 300)])
  answer = tender.split(farmers_market(), shopper, effort: 0)
  expect (answer.cash_due(), answer.forfeited(), answer.is_least_waste) == (0, 100, false)
}

test "handfuls that cover less than the wallet could are traded for others that cover just as much" {
  wallet: List<Stack> = [stack(1, "match", 200), stack(3, "senior", 300), stack(9, "snap", 100)]
  purses = Purses(farmers_market(), sale([item("produce", 900)], wallet))
  given = [(0, 0), (0, 0), (5, 500)].map(((count, total)) => Handful { counts: [count], total })
  found = least_waste(purses, given, tender.default_effort)
  expect totals(found.handfuls) == [200, 300, 0] and found.settled.has(:handed)
}

test "whole dollars aren't searched for the odd cents that they can't make" {
  basket: List<Item> = [item("produce", 9037), item("honey", 2500), item("dairy", 3000)]
  wallet: List<Stack> = [
    stack(50, "match", 100),
    stack(20, "senior", 300),
    stack(99, "snap", 100),
    stack(9, "health", 500),
  ]
  answer = tender.split(farmers_market(), sale(basket, wallet), effort: 20_000)
  expect (answer.forfeited(), answer.change(), answer.is_least_waste) == (0, 63, true)
}

test "a card's balance, held as cents, doesn't keep the search from the vouchers that fit" {
  var market = farmers_market()
  market.kinds["card"] = no_change([1], ["bread", "dairy"])
  market.kinds["wic"] = no_change([100], ["bread", "dairy"])
  wallet: List<Stack> = [
    stack(1, "senior", 500),
    stack(3, "senior", 300),
    stack(80, "wic", 100),
    stack(20_000, "card", 1),
  ]
  answer = tender.split(market, sale([item("honey", 800), item("dairy", 12_050)], wallet))
  expect (answer.forfeited(), answer.is_least_waste) == (0, true)
  expect counts(answer) == [1, 1, 80, 4050]
}

test "thousands of pieces for other goods don't change how the rest of a sale is paid" (seed: u64) {
  var rng = random.new(seed)
  var market = draw_market(edit rng)
  var shopper = draw_sale(edit rng, market)
  if each(false, true) { shopper.saved_kinds = draw_saved(edit rng, market) }
  alone = tender.split(market, shopper)

  values = [1, 5, 25, 100, 500]
  market.goods.add("meat")
  market.kinds["card"] = no_change(values.map(value => Denomination(value)), ["meat"])
  shopper.basket.push(item("meat", rng.below(20_000)))
  for _ in 0..=rng.below(4) {
    shopper.wallet.push(stack(rng.below(20_000), "card", values[rng.below(values.size)]))
  }

  answer = tender.split(market, shopper)
  expect answer.is_least_waste
  expect answer.tenders[..alone.tenders.size] == alone.tenders[..]
}

test "the search finishes for two thousand full baskets and fat wallets" {
  set_time_limit(120s)
  market = busy_market()
  var rng = random.new(1)
  for _ in 0..2000 {
    shopper = busy_sale(edit rng, market, most: 40)
    answer = tender.split(market, shopper)
    expect answer.is_least_waste

    // A search that's cut short has to pass the audit too.
    expect tender.split(market, shopper, effort: 20_000).cash_due() == answer.cash_due()
  }
}

// This sale was drawn at the busy market. The soap takes all of the credit, so there can be no
// change.
test "odd cents are known to be forfeited when the vouchers that give change are all needed" {
  basket: List<Item> = [
    item("produce", 11_057),
    item("dairy", 971),
    item("bread", 2503),
    item("honey", 1023),
    item("soap", 4299),
  ]
  wallet: List<Stack> = [
    stack(15, "snap", 100),
    stack(24, "snap", 500),
    stack(38, "match", 100),
    stack(29, "match", 200),
    stack(26, "senior", 300),
    stack(22, "senior", 400),
    stack(9, "senior", 500),
    stack(28, "rx", 500),
    stack(29, "wic", 100),
    stack(8, "credit", 500),
  ]
  answer = tender.split(busy_market(), sale(basket, wallet))
  expect (answer.cash_due(), answer.forfeited(), answer.is_least_waste) == (299, 46, true)
}

test "bisection chooses the very pieces that the first search for least waste does" {
  set_time_limit(120s)
  var rng = random.new(1)
  for _ in 0..1000 {
    (market, shopper) = sale_with_twin_kinds(edit rng)
    purses = Purses(market, shopper)
    bisected = bisect_waste(purses, purses.everything(), tender.default_effort)
    searched = least_waste(purses, purses.everything(), tender.default_effort)
    expect bisected.handfuls == searched.handfuls
    expect bisected.settled.has(:handed) and searched.settled.has(:handed)
  }
}

test "a tie goes to the most restricted kind, and to its fewest pieces" with scenarios {
  sale = "item 4.50 produce Kale\nhold 9 snap 1\nhold 9 match 1\nhold 9 match 2\n"
  expect receipt_for(example_rules, sale) == """
    Hand over 1 x $1.00 match    $1.00
      for Kale                   $0.50
      forfeited                  $0.50

    Hand over 2 x $2.00 match    $4.00
      for Kale                   $4.00

    Basket                       $4.50
    Paid by vouchers and tokens  $4.50
    Forfeited                    $0.50
    Change to give back          $0.00
    Cash due                     $0.00

    Room for more produce        $0.50

    """
}

test "a kind with the rules of an earlier one takes that one's place in a tie" with scenarios {
  more = "kind wic no-change 5 buys produce dairy\nkind fmnp no-change 5 buys produce honey\n"
  sale = "item 5 produce Corn\nhold 1 wic 5\nhold 1 fmnp 5\n"
  expect receipt_for(concat([example_rules, more]), sale) == """
    Hand over 1 x $5.00 fmnp     $5.00
      for Corn                   $5.00

    Basket                       $5.00
    Paid by vouchers and tokens  $5.00
    Forfeited                    $0.00
    Change to give back          $0.00
    Cash due                     $0.00

    """
}
