import random
import server/scenarios
import ./draws { draw_saved, market_with_coins, ordinary_market, ordinary_sale }
import ./input
import ./main { receipt_for }
import ./market { Item, Market, Sale, Stack }
import ./money { Denomination, max_cents }
import ./samples {
  counts, farmers_market, five_kinds, item, little_effort, no_change, saved_in, stack, with_change,
}
import ./splits { Split }
import ./tender { default_effort }

fn limited(
  limit: Cents,
  basket: List<Item>,
  wallet: List<Stack>,
  effort: Size = default_effort,
) -> Split {
  tender.split(farmers_market(), Sale { basket, wallet, forfeit_limit: limit }, effort)
}

test "the nickel is paid in cash, unless the limit allows all of the forfeit" {
  kept = limited(each(0, 100, 494), [item("produce", 505)], [stack(2, "senior", 500)])
  expect (counts(kept), kept.cash_due(), kept.cost_of_limit) == ([1], 5, 5)

  spent = limited(495, [item("produce", 505)], [stack(2, "senior", 500)])
  expect (counts(spent), spent.cash_due(), spent.cost_of_limit) == ([2], 0, 0)
}

test "a cent off the limit can call for quite different pieces" {
  wallet: List<Stack> = [stack(1, "senior", 500), stack(3, "match", 200)]
  expect counts(limited(70, [item("produce", 630)], wallet)) == [1, 1]
  expect counts(limited(69, [item("produce", 630)], wallet)) == [0, 3]
}

test "the limit is on the whole sale, and goes where it saves the most cash" {
  basket: List<Item> = [item("produce", 140), item("honey", 430)]
  answer = limited(100, basket, [stack(1, "match", 200), stack(1, "senior", 500)])
  expect (counts(answer), answer.cash_due(), answer.forfeited()) == ([0, 1], 70, 0)

  apart: List<Item> = [item("produce", 140), item("bread", 430)]
  both: List<Stack> = [stack(1, "match", 200), stack(1, "snap", 500)]
  expect counts(limited(129, apart, both)) == [0, 1]
  expect counts(limited(130, apart, both)) == [1, 1]
}

test "change doesn't count toward the limit" {
  wallet: List<Stack> = [stack(1, "senior", 500), stack(1, "health", 500)]
  answer = limited(0, [item("dairy", 125), item("honey", 40)], wallet)
  expect (counts(answer), answer.change(), answer.cash_due()) == ([0, 1], 375, 40)
}

test "with no effort the limit is still kept, and the answer says that less cash might do" {
  wallet: List<Stack> = [stack(1, "senior", 500), stack(3, "senior", 300)]
  hurried = limited(0, [item("honey", 650)], wallet, effort: 0)
  expect (hurried.cash_due(), hurried.forfeited(), hurried.is_lowest_cash) == (150, 0, false)

  answer = limited(0, [item("honey", 650)], wallet)
  expect (answer.cash_due(), answer.forfeited(), answer.is_lowest_cash) == (50, 0, true)
}

test "under a limit, whole dollars aren't searched for the odd cents that they can't make" {
  wallet: List<Stack> = [stack(1 << 56, "match", 100), stack(1 << 56, "snap", 100)]
  answer = limited(49, [item("produce", max_cents - 50)], wallet, effort: 0)
  expect (answer.cash_due(), answer.is_lowest_cash) == (50, true)
}

test "odd cents aren't searched for when the voucher that gives change only buys other goods" {
  wallet: List<Stack> = [stack(99, "senior", 300), stack(99, "snap", 100), stack(1, "health", 500)]
  var market = farmers_market()
  market.kinds["health"] = with_change([500], ["soap"])
  sale = Sale { basket: [item("honey", 9037), item("soap", 250)], wallet, forfeit_limit: 0 }
  answer = tender.split(market, sale, effort: 0)
  expect (answer.cash_due(), answer.is_lowest_cash) == (37, true)
}

test "a voucher that gives change can make up the odd cents on the tokens' own goods" {
  var market = farmers_market()
  market.kinds["health"] = with_change([100], ["produce"])
  market.kinds["snap"] = no_change([1000], ["bread"])
  basket: List<Item> = [item("produce", 650), item("bread", 10)]
  wallet: List<Stack> = [
    stack(1, "senior", 500),
    stack(2, "senior", 300),
    stack(1, "health", 100),
    stack(1, "snap", 1000),
  ]
  answer = tender.split(market, Sale { basket, wallet, forfeit_limit: 0 })
  expect (counts(answer), answer.cash_due(), answer.change()) == ([0, 2, 1, 0], 10, 50)
}

test "the lowest cash is known for thousands of ordinary sales, at markets of all sorts" {
  set_time_limit(120s)
  values: List<Denomination> = each([100], [100, 200, 300, 400, 500, 1000], [25, 50, 100, 200, 500])
  var rng = random.new(1)
  for _ in 0..2000 {
    market = ordinary_market(edit rng, values)
    var sale = ordinary_sale(edit rng, market)
    sale.forfeit_limit = rng.below(2) * rng.below(100)
    expect tender.split(market, sale).is_lowest_cash
  }
}

test "a limit is settled with few coins or many, and holding more never costs cash" {
  set_time_limit(120s)
  kinds: Size = each(5, 8)
  coins: List<Denomination> = each([25], [1, 5, 10, 25])
  var rng = random.new(1)
  for _ in 0..150 {
    market = market_with_coins(edit rng, kinds, coins)
    var sale = ordinary_sale(edit rng, market)
    sale.forfeit_limit = rng.below(2) * rng.below(25)
    sale.saved_kinds = draw_saved(edit rng, market)
    var fewer = copy sale
    for edit held in fewer.wallet {
      if held.value < 100 { held.count = min(held.count, rng.below(12)) }
    }

    answers = [sale, fewer].map(it => tender.split(market, it, little_effort))
    if answers[0].is_lowest_cash { expect answers[0].cash_due() <= answers[1].cash_due() }

    // Eight kinds with thousands of pennies can take more than even the usual effort.
    if kinds == 8 and coins.has(1) { continue }
    expect answers.all(it => it.is_lowest_cash and it.is_least_waste and it.is_least_saved)
  }
}

// The most that five kinds can pay with these totals. Some of them pay for all that they may buy,
// and the rest spend all that they have. `costs` has what each set of kinds may buy, by its bits.
fn most_paid(costs: [Int], totals: [Int]) -> Int {
  var most = Int.max_value()
  for subset, cost in costs {
    var paid = cost
    for at, total in totals {
      if ((subset >> at) & 1) == 0 { paid += total }
    }

    most = min(most, paid)
  }

  most
}

// The least cash, then forfeit, then saved value and then change, of every mix of pieces that keeps
// within the limit.
fn best_of_every_mix(market: Market, sale: Sale, limit: Int) -> (Int, Int, Int, Int) {
  names = market.kinds.keys()
  costs = List.filled_by(32, subset => {
    chosen = [0, 1, 2, 3, 4].filter(at => ((subset >> at) & 1) == 1)
    bought = sale.basket.filter(it => chosen.any(at => market.may_buy(names[at], it.goods)))
    bought.sum(it => it.price)
  })

  var mixes = Set.of([[0; 5]])
  for held in sale.wallet {
    at = names.find(held.kind) else panic("the sale was drawn from the market")
    for _ in 0..held.count {
      for mix in mixes.keys() {
        var larger = copy mix
        larger[at] += held.value
        mixes.add(larger)
      }
    }
  }

  kinds = market.kinds.values()
  outcomes = mixes.map(mix => {
    tokens = List.filled_by(5, at => if kinds[at].gives_change { 0 } else { mix[at] })
    forfeited = tokens.sum() - most_paid(costs, tokens)
    paid = most_paid(costs, mix)
    saved = List.filled_by(5, at => if sale.saved_kinds.has(names[at]) { mix[at] } else { 0 })
    (sale.basket.sum(it => it.price) - paid, forfeited, saved.sum(), mix.sum() - paid - forfeited)
  })

  outcomes.filter(outcome => outcome.1 <= limit).min() else panic("keeping every piece is a mix")
}

// The model's prices are too few cents to fall between the pieces' common steps.
test "five kinds of whole dollars pay for odd cents as well as any mix of them could" {
  set_time_limit(120s)
  (seed, is_saving) = each((1, false), (2, false), (3, true), (4, true))
  var rng = random.new(u64(seed))
  for _ in 0..1000 {
    market = ordinary_market(edit rng, [100, 200, 300, 500, 700, 1000])
    var sale = ordinary_sale(edit rng, market)
    sale.basket.truncate(1 + rng.below(5))
    for edit held in sale.wallet { held.count = rng.below(3) }
    limit = rng.below(2) * rng.below(100)
    sale.forfeit_limit = limit
    if is_saving { sale.saved_kinds = draw_saved(edit rng, market) }
    answer = tender.split(market, sale)
    expect (answer.cash_due(), answer.forfeited(), saved_in(sale, answer), answer.change())
      == best_of_every_mix(market, sale, limit)
  }
}

test "a limit keeps a voucher back, and the receipt says what that costs" with scenarios {
  sale = "item 5.05 produce Peaches\nhold 2 senior 5.00\nforfeit-limit 1.00\n"
  expect receipt_for(five_kinds, sale) == """
    Hand over 1 x $5.00 senior   $5.00
      for Peaches                $5.00

    Pay in cash                  $0.05
      for Peaches                $0.05

    Basket                       $5.05
    Paid by vouchers and tokens  $5.00
    Forfeited                    $0.00
    Change to give back          $0.00
    Cash due                     $0.05
      because of the limit       $0.05

    """
}

test "a limit can swap a voucher for tokens" with scenarios {
  sale = """
    item 6.30 produce Corn
    hold 1 senior 5.00
    hold 3 match 2.00
    forfeit-limit 0.69
    """
  expect receipt_for(five_kinds, sale) == """
    Hand over 3 x $2.00 match    $6.00
      for Corn                   $6.00

    Pay in cash                  $0.30
      for Corn                   $0.30

    Basket                       $6.30
    Paid by vouchers and tokens  $6.00
    Forfeited                    $0.00
    Change to give back          $0.00
    Cash due                     $0.30
      because of the limit       $0.30

    """
}

test "a limit of nothing still allows change" with scenarios {
  sale = """
    item 5.01 produce Apples
    hold 1 senior 5.00
    hold 1 health 5.00
    forfeit-limit 0.00
    """
  expect receipt_for(five_kinds, sale) == """
    Hand over 1 x $5.00 senior   $5.00
      for Apples                 $5.00

    Hand over 1 x $5.00 health   $5.00
      for Apples                 $0.01
      change                     $4.99

    Basket                       $5.01
    Paid by vouchers and tokens  $5.01
    Forfeited                    $0.00
    Change to give back          $4.99
    Cash due                     $0.00

    """
}

test "a forfeit of just the limit is allowed, and has its room" with scenarios {
  sale = """
    item 6.30 produce Corn
    hold 1 senior 5.00
    hold 3 match 2.00
    forfeit-limit 0.70
    """
  expect receipt_for(five_kinds, sale) == """
    Hand over 1 x $5.00 senior   $5.00
      for Corn                   $4.30
      forfeited                  $0.70

    Hand over 1 x $2.00 match    $2.00
      for Corn                   $2.00

    Basket                       $6.30
    Paid by vouchers and tokens  $6.30
    Forfeited                    $0.70
    Change to give back          $0.00
    Cash due                     $0.00

    Room for more produce        $0.70
      or honey                   $0.70

    """
}

test "the limit is on the whole sale, and there's no room for what cash pays for" with scenarios {
  sale = """
    forfeit-limit $1
    item 3.40 produce Kale
    item 2.30 bread Rolls
    item 4.00 crafts Soap
    hold 2 match 2.00
    hold 1 bakery 3.00
    """
  expect receipt_for(five_kinds, sale) == """
    Hand over 1 x $2.00 match    $2.00
      for Kale                   $2.00

    Hand over 1 x $3.00 bakery   $3.00
      for Rolls                  $2.30
      forfeited                  $0.70

    Pay in cash                  $5.40
      for Kale                   $1.40
      for Soap                   $4.00

    Basket                       $9.70
    Paid by vouchers and tokens  $4.30
    Forfeited                    $0.70
    Change to give back          $0.00
    Cash due                     $5.40
      because of the limit       $1.40

    Room for more bread          $0.70

    """
}

test "a limit costs nothing if eight kinds in whole dollars can pay without a forfeit"
    with scenarios {
  set_time_limit(120s)
  rules = """
    goods produce dairy bread honey meat eggs plants
    kind a no-change 4 buys produce bread honey
    kind b no-change 1 10 buys produce dairy bread meat
    kind c no-change 1 4 buys produce honey plants
    kind d no-change 1 2 buys produce honey meat
    kind e no-change 1 buys dairy bread meat eggs plants
    kind f no-change 1 10 buys produce dairy honey eggs
    kind g gives-change 4 buys produce honey
    kind h no-change 1 5 buys produce dairy bread honey meat eggs plants
    """
  sale = """
    item 14.25 dairy
    item 12.25 plants
    item 1 bread
    item 9.75 meat
    item 31.25 produce
    item 10.25 eggs
    hold 8 a 4
    hold 11 b 1
    hold 1 b 10
    hold 5 c 1
    hold 3 c 4
    hold 9 d 1
    hold 4 d 2
    hold 12 e 1
    hold 6 f 1
    hold 1 f 10
    hold 6 g 4
    hold 12 h 1
    hold 2 h 5
    forfeit-limit 0
    """
  expect receipt_for(rules, sale) == """
    Hand over 7 x $4.00 a        $28.00
      for bread                   $0.75
      for produce                $27.25

    Hand over 4 x $1.00 b         $4.00
      for dairy                   $4.00

    Hand over 1 x $10.00 b       $10.00
      for dairy                  $10.00

    Hand over 3 x $4.00 c        $12.00
      for plants                 $12.00

    Hand over 2 x $1.00 d         $2.00
      for meat                    $1.75
      for produce                 $0.25

    Hand over 4 x $2.00 d         $8.00
      for meat                    $8.00

    Hand over 1 x $1.00 e         $1.00
      for plants                  $0.25
      for bread                   $0.25
      for eggs                    $0.50

    Hand over 1 x $10.00 f       $10.00
      for dairy                   $0.25
      for eggs                    $9.75

    Hand over 1 x $4.00 g         $4.00
      for produce                 $3.75
      change                      $0.25

    Basket                       $78.75
    Paid by vouchers and tokens  $78.75
    Forfeited                     $0.00
    Change to give back           $0.25
    Cash due                      $0.00

    """
}

const baker_rules = """
  goods dairy bread honey meat eggs
  kind baker no-change 0.25 2 buys bread honey
  kind health gives-change 2 buys eggs meat
  kind kids no-change 0.25 1 buys bread dairy
  kind farm no-change 0.25 2 buys eggs
  kind snap no-change 2 5 buys bread dairy honey meat
  """

// About $100 in five kinds, with a few quarters. It once got a needless warning.
const baker_wallet = """
  hold 7 baker 0.25
  hold 11 baker 2
  hold 7 health 2
  hold 3 kids 0.25
  hold 21 kids 1
  hold 5 farm 0.25
  hold 8 farm 2
  hold 7 snap 2
  hold 2 snap 5
  forfeit-limit 0
  """

test "an ordinary sale with a limit and a few quarters gets no warning" with scenarios {
  set_time_limit(120s)
  basket = "item 18.60 bread\nitem 10.60 dairy\nitem 15.90 eggs\n"
  expect receipt_for(baker_rules, basket + baker_wallet) == """
    Hand over 2 x $0.25 baker     $0.50
      for bread                   $0.50

    Hand over 9 x $2.00 baker    $18.00
      for bread                  $18.00

    Hand over 1 x $2.00 health    $2.00
      for eggs                    $1.90
      change                      $0.10

    Hand over 2 x $0.25 kids      $0.50
      for dairy                   $0.50

    Hand over 10 x $1.00 kids    $10.00
      for bread                   $0.10
      for dairy                   $9.90

    Hand over 7 x $2.00 farm     $14.00
      for eggs                   $14.00

    Pay in cash                   $0.20
      for dairy                   $0.20

    Basket                       $45.10
    Paid by vouchers and tokens  $44.90
    Forfeited                     $0.00
    Change to give back           $0.10
    Cash due                      $0.20
      because of the limit        $0.20

    """
}

test "a limit is settled for any dozen items, with a wallet that has a few quarters" {
  set_time_limit(120s)
  market = input.read_market(baker_rules)
  var sale = input.read_sale(market, baker_wallet)
  goods = ["bread", "dairy", "eggs"]
  var rng = random.new(1)
  for _ in 0..200 {
    sale.basket = List.filled_by(12, _ => item(goods[rng.below(3)], 100 + rng.below(601)))
    answer = tender.split(market, sale, little_effort / 10)
    expect answer.is_lowest_cash and answer.is_least_waste
  }
}
