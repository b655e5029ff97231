import random
import server/scenarios
import ./draws {
  busy_sale, draw_saved, ordinary_market, ordinary_sale, sale_with_card, sale_with_few_coins,
  sale_with_twin_kinds,
}
import ./input
import ./main { receipt_for }
import ./market { Item, Sale, Stack }
import ./money { Denomination }
import ./receipt { receipt }
import ./samples {
  busy_market, counts, example_rules, farmers_market, five_kinds, item, little_effort, no_change,
  saved_in, stack, with_change,
}
import ./splits { Split }
import ./tender
import ./waste { least_waste }

// Kids is like match, and gift is like health.
fn split_saving(kind: Text, basket: List<Item>, wallet: List<Stack>) -> Split {
  var market = farmers_market()
  market.kinds["kids"] = no_change([100, 200], ["produce"])
  market.kinds["gift"] = with_change([500, 1000], ["produce", "dairy"])
  shopper = Sale { basket, wallet, saved_kinds: Set.of([kind]) }
  tender.split(market, shopper)
}

test "a saved kind is handed over if the other pieces would forfeit more" {
  wallet: List<Stack> = [stack(2, "match", 200), stack(1, "senior", 500)]
  expect counts(split_saving("match", [item("produce", 400)], wallet)) == [2, 0]
}

test "a kind is saved before another with the same rules, even if that takes more pieces" {
  wallet: List<Stack> = [stack(3, "match", 200), stack(4, "kids", 100)]
  expect counts(split_saving("match", [item("produce", 600)], wallet)) == [1, 4]
}

test "a kind is saved before another with the same rules, even if that takes more change" {
  wallet: List<Stack> = [stack(1, "health", 500), stack(1, "gift", 1000)]
  expect counts(split_saving("health", [item("dairy", 400)], wallet)) == [0, 1]
}

test "saving is settled for two thousand sales of up to a dozen items, with nine kinds" {
  set_time_limit(120s)
  market = busy_market()
  var rng = random.new(1)
  for _ in 0..2000 {
    var shopper = busy_sale(edit rng, market, most: 12)
    shopper.saved_kinds = draw_saved(edit rng, market)
    expect tender.split(market, shopper).is_least_saved
  }
}

test "a card's balance, held as cents, is spent before saved dollars with the same rules" {
  var market = farmers_market()
  market.kinds["card"] = no_change([1], ["bread", "dairy"])
  market.kinds["wic"] = no_change([100], ["bread", "dairy"])
  (kind, balance, expected) =
    each(("wic", 20_000, [0, 12_050]), ("wic", 10_000, [21, 9950]), ("card", 20_000, [80, 4050]))
  wallet: List<Stack> = [stack(80, "wic", 100), stack(balance, "card", 1)]
  shopper = Sale { basket: [item("dairy", 12_050)], wallet, saved_kinds: Set.of([kind]) }
  expect counts(tender.split(market, shopper)) == expected
}

test "saving is settled for ordinary sales, whether in dollars, coins or a card's cents" {
  set_time_limit(120s)
  values: List<Denomination> = each([100, 200, 500], [5, 10, 25, 100, 500], [1, 25, 100, 200, 500])
  var rng = random.new(1)
  for _ in 0..500 {
    market = ordinary_market(edit rng, values)
    shopper = Sale { ..ordinary_sale(edit rng, market), saved_kinds: draw_saved(edit rng, market) }
    answer = tender.split(market, shopper, little_effort)
    expect answer.is_least_waste and answer.is_least_saved
  }
}

test "saving is settled when every kind has a few coins, too few to make up most amounts" {
  set_time_limit(120s)
  var rng = random.new(1)
  for _ in 0..300 {
    (market, shopper) = sale_with_few_coins(edit rng)
    answer = tender.split(market, shopper, little_effort / 10)
    expect answer.is_least_waste and answer.is_least_saved
  }
}

test "no saved piece is handed over if the others do as well, whatever a card's balance" {
  set_time_limit(120s)
  var rng = random.new(1)
  for _ in 0..200 {
    (market, shopper) = sale_with_card(edit rng)
    others = shopper.wallet.filter(held => not shopper.saved_kinds.has(held.kind))
    without = tender.split(market, Sale { ..shopper, wallet: others }, little_effort)
    answer = tender.split(market, shopper, little_effort)
    is_needless =
      (without.cash_due(), without.forfeited()) <= (answer.cash_due(), answer.forfeited())
    expect answer.is_least_saved and is_needless == (saved_in(shopper, answer) == 0)
  }
}

test "bisection chooses the very pieces that the first search for saving does" {
  set_time_limit(120s)
  var rng = random.new(1)
  for _ in 0..1000 {
    (market, shopper) = sale_with_twin_kinds(edit rng)
    var purses = Purses(market, shopper)
    given = least_waste(purses, purses.everything(), tender.default_effort).handfuls
    purses.mark_saved(shopper)
    bisected = bisect_saved(purses, given, tender.default_effort)
    searched = least_saved(purses, given, tender.default_effort)
    expect bisected.handfuls == searched.handfuls
    expect bisected.settled.has(:saved) and searched.settled.has(:saved)
  }
}

test "saved tokens are kept when the vouchers are enough" with scenarios {
  sale = """
    item 10.00 produce Corn
    hold 5 match 2
    hold 2 senior 5
    save match
    """
  expect receipt_for(five_kinds, sale) == """
    Hand over 2 x $5.00 senior   $10.00
      for Corn                   $10.00

    Basket                       $10.00
    Paid by vouchers and tokens  $10.00
    Forfeited                     $0.00
    Change to give back           $0.00
    Cash due                      $0.00

    """
}

test "saved tokens make up what the vouchers can't" with scenarios {
  sale = """
    save match
    item 14.00 produce Corn
    hold 7 match 2
    hold 2 senior 5
    """
  expect receipt_for(five_kinds, sale) == """
    Hand over 2 x $2.00 match     $4.00
      for Corn                    $4.00

    Hand over 2 x $5.00 senior   $10.00
      for Corn                   $10.00

    Basket                       $14.00
    Paid by vouchers and tokens  $14.00
    Forfeited                     $0.00
    Change to give back           $0.00
    Cash due                      $0.00

    """
}

test "a saved voucher pays for what no other piece may buy" with scenarios {
  sale = """
    item 5.00 produce Beets
    item 5.00 honey Honey
    item 4.00 crafts Soap
    hold 2 senior 5
    save senior
    hold 1 wic 5
    """
  expect receipt_for(five_kinds, sale) == """
    Hand over 1 x $5.00 senior    $5.00
      for Honey                   $5.00

    Hand over 1 x $5.00 wic       $5.00
      for Beets                   $5.00

    Pay in cash                   $4.00
      for Soap                    $4.00

    Basket                       $14.00
    Paid by vouchers and tokens  $10.00
    Forfeited                     $0.00
    Change to give back           $0.00
    Cash due                      $4.00

    """
}

test "a kind is saved even if that takes change" with scenarios {
  sale = """
    item 4.00 produce Kale
    hold 2 match 2
    hold 1 health 5
    save match
    """
  expect receipt_for(five_kinds, sale) == """
    Hand over 1 x $5.00 health   $5.00
      for Kale                   $4.00
      change                     $1.00

    Basket                       $4.00
    Paid by vouchers and tokens  $4.00
    Forfeited                    $0.00
    Change to give back          $1.00
    Cash due                     $0.00

    """
}

test "saved kinds are counted together" with scenarios {
  sale = """
    item 10.00 produce Corn
    hold 5 match 2
    hold 2 senior 5
    hold 1 wic 5
    save match
    save senior
    save bakery
    save match
    """
  expect receipt_for(five_kinds, sale) == """
    Hand over 1 x $5.00 senior    $5.00
      for Corn                    $5.00

    Hand over 1 x $5.00 wic       $5.00
      for Corn                    $5.00

    Basket                       $10.00
    Paid by vouchers and tokens  $10.00
    Forfeited                     $0.00
    Change to give back           $0.00
    Cash due                      $0.00

    """
}

test "a kind is saved if the forfeit is the same either way" with scenarios {
  sale = """
    item 9.50 produce Corn
    hold 5 match 2
    hold 2 senior 5
    save match
    """
  expect receipt_for(five_kinds, sale) == """
    Hand over 2 x $5.00 senior   $10.00
      for Corn                    $9.50
      forfeited                   $0.50

    Basket                        $9.50
    Paid by vouchers and tokens   $9.50
    Forfeited                     $0.50
    Change to give back           $0.00
    Cash due                      $0.00

    Room for more produce         $0.50
      or honey                    $0.50

    """
}

test "a kind is saved within a limit" with scenarios {
  sale = """
    item 10.30 produce Corn
    hold 5 match 2
    hold 2 senior 5
    save match
    forfeit-limit 0
    """
  expect receipt_for(five_kinds, sale) == """
    Hand over 2 x $5.00 senior   $10.00
      for Corn                   $10.00

    Pay in cash                   $0.30
      for Corn                    $0.30

    Basket                       $10.30
    Paid by vouchers and tokens  $10.00
    Forfeited                     $0.00
    Change to give back           $0.00
    Cash due                      $0.30
      because of the limit        $0.30

    """
}

test "a saved token is handed over if the vouchers would forfeit" with scenarios {
  sale = """
    item 7 produce Corn
    hold 2 senior 5
    hold 1 match 2
    save match
    """
  expect receipt_for(example_rules, sale) == """
    Hand over 1 x $5.00 senior   $5.00
      for Corn                   $5.00

    Hand over 1 x $2.00 match    $2.00
      for Corn                   $2.00

    Basket                       $7.00
    Paid by vouchers and tokens  $7.00
    Forfeited                    $0.00
    Change to give back          $0.00
    Cash due                     $0.00

    """
}

test "a saved voucher is broken so as not to forfeit a cent" with scenarios {
  sale = """
    item 4.99 produce
    hold 5 match 1
    hold 1 health 10
    save health
    """
  expect receipt_for(example_rules, sale) == """
    Hand over 1 x $10.00 health  $10.00
      for produce                 $4.99
      change                      $5.01

    Basket                        $4.99
    Paid by vouchers and tokens   $4.99
    Forfeited                     $0.00
    Change to give back           $5.01
    Cash due                      $0.00

    """
}

test "saved tokens are kept when the others are typed a piece to a line" with scenarios {
  set_time_limit(120s)
  sale = "item 280 produce\n" + "hold 1 snap 1\n".repeat(280) + "hold 20 match 2\nsave match\n"
  each_line = """
    Hand over 1 x $1.00 snap       $1.00
      for produce                  $1.00


    """
  expect receipt_for(example_rules, sale) == each_line.repeat(280) + """
    Basket                       $280.00
    Paid by vouchers and tokens  $280.00
    Forfeited                      $0.00
    Change to give back            $0.00
    Cash due                       $0.00

    """
}

const card_rules = """
  goods produce bread
  kind token no-change 1 buys produce bread
  kind card no-change 0.01 buys produce bread
  """

test "saved tokens that are typed a piece to a line are kept when a card would pay" with scenarios {
  set_time_limit(120s)
  sale = "item 120 produce\nhold 20000 card 0.01\nsave token\n" + "hold 1 token 1\n".repeat(17)
  expect receipt_for(card_rules, sale) == """
    Hand over 12000 x $0.01 card  $120.00
      for produce                 $120.00

    Basket                        $120.00
    Paid by vouchers and tokens   $120.00
    Forfeited                       $0.00
    Change to give back             $0.00
    Cash due                        $0.00

    """
}

test "saved tokens are kept when a card with thousands of dollars would pay" with scenarios {
  set_time_limit(120s)
  sale = """
    item 2100 produce
    hold 1000000 card 0.01
    hold 50 token 1
    save token
    """
  expect receipt_for(card_rules, sale) == """
    Hand over 210000 x $0.01 card  $2,100.00
      for produce                  $2,100.00

    Basket                         $2,100.00
    Paid by vouchers and tokens    $2,100.00
    Forfeited                          $0.00
    Change to give back                $0.00
    Cash due                           $0.00

    """
}

const coin_rules = """
  goods produce dairy bread honey
  kind senior no-change 5 buys produce honey
  kind snap no-change 1 buys produce dairy bread honey
  kind kids no-change 2 buys produce
  kind quarter no-change 0.25 buys produce dairy bread
  kind card gives-change 0.01 buys produce dairy
  kind dime no-change 0.10 0.25 buys produce honey
  """

const saved_coins = """
  item 8.00 produce
  item 14.94 dairy
  item 10.40 bread
  item 11.65 honey
  hold 7 senior 5
  hold 17 snap 1
  hold 3 kids 2
  hold 40 quarter 0.25
  hold 1910 card 0.01
  hold 32 dime 0.10
  hold 4 dime 0.25
  save card
  save dime
  save quarter
  """

test "a receipt that hands over more of the saved kinds than the $8.99 that would do says so" {
  market = input.read_market(coin_rules)
  sale = input.read_sale(market, saved_coins)
  hurried = tender.split(market, sale, effort: 2000)
  expect saved_in(sale, hurried) > 899
  expect receipt(sale, hurried).ends_with("\n\nOther pieces might keep more of the saved kinds.\n")
}

test "with the usual effort, just the $8.99 of saved coins that will do is handed over"
    with scenarios {
  set_time_limit(120s)
  expect receipt_for(coin_rules, saved_coins) == """
    Hand over 3 x $5.00 senior    $15.00
      for produce                  $3.35
      for honey                   $11.65

    Hand over 17 x $1.00 snap     $17.00
      for dairy                   $14.85
      for bread                    $2.15

    Hand over 2 x $2.00 kids       $4.00
      for produce                  $4.00

    Hand over 33 x $0.25 quarter   $8.25
      for bread                    $8.25

    Hand over 9 x $0.01 card       $0.09
      for dairy                    $0.09

    Hand over 4 x $0.10 dime       $0.40
      for produce                  $0.40

    Hand over 1 x $0.25 dime       $0.25
      for produce                  $0.25

    Basket                        $44.99
    Paid by vouchers and tokens   $44.99
    Forfeited                      $0.00
    Change to give back            $0.00
    Cash due                       $0.00

    """
}

test "an ordinary sale with a few coins of every kind gets no warning" with scenarios {
  set_time_limit(120s)
  rules = """
    goods produce dairy bread honey meat
    kind a no-change 0.10 2 buys produce dairy
    kind b no-change 0.01 2 buys dairy bread
    kind c gives-change 0.01 2 buys produce dairy bread meat
    kind d no-change 0.01 2 buys bread honey meat
    kind e no-change 0.05 2 buys dairy honey
    """
  sale = """
    item 9.75 produce
    item 21.24 dairy
    item 26.29 bread
    item 11.56 honey
    item 2.42 meat
    hold 2 a 0.10
    hold 12 a 2
    hold 8 b 0.01
    hold 10 b 2
    hold 7 c 0.01
    hold 10 c 2
    hold 12 d 0.01
    hold 12 d 2
    hold 9 e 0.05
    hold 10 e 2
    save b
    save c
    """
  expect receipt_for(rules, sale).ends_with("""
    Forfeited                     $0.00
    Change to give back           $0.74
    Cash due                      $0.00

    """)
}
