// Compares `split` with a model that tries every way to spend every piece, on small sales.
import random
import ./market { Item, Kind, Market, Sale, Stack }
import ./splits { Split }
import ./tender

const goods_names: List<Text> = ["0", "1", "2"]

// The lower the better, with the fields in order of importance.
data Outcome { cash: Int, forfeited: Int, change: Int }

Outcome is Ordered

fn draw_market(edit rng: random.Rng) -> Market {
  var market = Market { goods: Set.of(goods_names), kinds: Map() }
  for number in 0..1 + rng.below(4) {
    var kind = Kind { denominations: Set(), buys: Set(), gives_change: rng.below(3) == 0 }
    for value in 1..=6 { kind.denominations.add(value) }
    for goods in goods_names {
      if rng.below(5) < 3 { kind.buys.add(goods) }
    }

    market.kinds["{number}"] = kind
  }

  market
}

fn draw_sale(edit rng: random.Rng, market: Market) -> Sale {
  var sale = Sale { basket: [], wallet: [] }
  for _ in 0..rng.below(6) {
    sale.basket.push(Item { name: "", goods: "{rng.below(3)}", price: rng.below(8) })
  }

  for _ in 0..rng.below(7) {
    kind = "{rng.below(market.kinds.size)}"
    sale.wallet.push(Stack { kind, value: 1 + rng.below(6), count: rng.below(4) })
  }

  sale
}

// Takes the pieces one at a time. Each is kept, or pays any amounts toward goods that it may buy.
// `ways` has the least (forfeited, change) for each combination of what's still owed.
fn best_outcome(market: Market, sale: Sale) -> Outcome {
  owed = goods_names.map(goods => sale.basket.filter(item => item.goods == goods).sum(i => i.price))
  var ways = Map<(Int, Int, Int), (Int, Int)>()
  ways[(owed[0], owed[1], owed[2])] = (0, 0)
  for stack in sale.wallet {
    kind = market.kinds.get(stack.kind) else panic("the sale was drawn from the market")
    for _ in 0..stack.count { ways = after_piece(ways, kind, stack.value) }
  }

  outcomes =
    ways.map(((a, b, c), (forfeited, change)) => Outcome { cash: a + b + c, forfeited, change })
  outcomes.min() else panic("keeping every piece is a way")
}

fn after_piece(
  ways: Map<(Int, Int, Int), (Int, Int)>,
  kind: Kind,
  value: Int,
) -> Map<(Int, Int, Int), (Int, Int)> {
  most = goods_names.map(goods => if kind.buys.has(goods) { value } else { 0 })
  var next = copy ways
  for (a, b, c), (forfeited, change) in ways {
    for to_a in 0..=min(a, most[0]) {
      for to_b in 0..=min(min(b, most[1]), value - to_a) {
        for to_c in 0..=min(min(c, most[2]), value - to_a - to_b) {
          excess = value - to_a - to_b - to_c
          waste = if kind.gives_change {
            (forfeited, change + excess)
          } else {
            (forfeited + excess, change)
          }

          edit known = next.get_or_insert((a - to_a, b - to_b, c - to_c), waste)
          if waste < known { known = waste }
        }
      }
    }
  }

  next
}

fn outcome_of(split: Split) -> Outcome {
  Outcome { cash: split.cash_due(), forfeited: split.forfeited(), change: split.change() }
}

// With only the pieces that were handed over, less any one of them, the shopper would pay more.
fn expect_no_spare_piece(market: Market, sale: Sale, split: Split) {
  var handed = copy sale
  for at, each in split.tenders { handed.wallet[at].count = each.count }
  for at, each in split.tenders {
    if each.count == 0 { continue }
    var fewer = copy handed
    fewer.wallet[at].count -= 1
    expect best_outcome(market, fewer).cash > split.cash_due()
  }
}

fn expect_as_model(seed: u64) {
  var rng = random.new(seed)
  market = draw_market(edit rng)
  sale = draw_sale(edit rng, market)
  best = best_outcome(market, sale)

  split = tender.split(market, sale)
  expect outcome_of(split) == best and split.is_least_waste
  expect_no_spare_piece(market, sale, split)

  hurried = tender.split(market, sale, effort: rng.below(2000))
  expect hurried.cash_due() == best.cash
  if hurried.is_least_waste { expect outcome_of(hurried) == best }
  expect_no_spare_piece(market, sale, hurried)
}

test "any small sale has the least cash, then forfeit, then change, and no spare piece" (
  seed: u64,
) {
  expect_as_model(seed)
}

test "so do these five thousand" {
  set_time_limit(120s)
  for seed in 0..5000 { expect_as_model(u64(seed)) }
}
