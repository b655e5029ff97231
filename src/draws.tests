// Random markets and sales for the other tests. In the small ones, kinds often overlap and tie.
import random
import ./market { Item, Kind, Market, Sale, Stack }
import ./money { Cents, Denomination, max_cents }
import ./samples { item, stack }

pub const goods_names: List<Text> = ["0", "1", "2"]

// Every amount is a few of some unit. A basket has at most 35 of them, so this is the largest.
pub const max_unit = max_cents / 35

// A unit of any number of digits.
pub fn draw_unit(edit rng: random.Rng) -> Int {
  1 + rng.below(min(Int(10).pow(rng.below(10)), max_unit))
}

pub fn draw_market(edit rng: random.Rng, unit: Int = 1) -> Market {
  var market = Market { goods: Set.of(goods_names), kinds: Map() }
  for number in 0..1 + rng.below(4) {
    var kind = Kind { denominations: Set(), buys: Set(), gives_change: rng.below(3) == 0 }
    for value in 1..=6 { kind.denominations.add(value * unit) }
    for goods in goods_names {
      if rng.below(5) < 3 { kind.buys.add(goods) }
    }

    market.kinds["{number}"] = kind
  }

  market
}

// No two items have the same name.
pub fn draw_sale(edit rng: random.Rng, market: Market, unit: Int = 1) -> Sale {
  var sale = Sale { basket: [], wallet: [] }
  for number in 0..rng.below(6) {
    name = "item {number}"
    sale.basket.push(Item { name, goods: "{rng.below(3)}", price: rng.below(8) * unit })
  }

  for _ in 0..rng.below(7) {
    kind = "{rng.below(market.kinds.size)}"
    sale.wallet.push(Stack { kind, value: (1 + rng.below(6)) * unit, count: rng.below(4) })
  }

  sale
}

// Half of the sales have no limit, and the rest have one that's low enough to matter.
pub fn draw_limit(edit rng: random.Rng, unit: Int = 1) -> Cents? {
  if rng.below(2) == 0 { none } else { rng.below(3) * unit }
}

// Each kind is as likely to be saved as not.
pub fn draw_saved(edit rng: random.Rng, market: Market) -> Set<Text> {
  Set.of(market.kinds.keys().filter(_ => rng.below(2) == 0))
}

// Kinds that each buy any goods at all, and come in up to three of these values.
pub fn ordinary_market(edit rng: random.Rng, values: [Denomination], kinds: Size = 5) -> Market {
  goods = List.filled_by(3 + rng.below(6), number => "{number}")
  var market = Market { goods: Set.of(goods), kinds: Map() }
  tenths = 3 + rng.below(6)
  for number in 0..kinds {
    buys = Set.of(goods.filter(_ => rng.below(10) < tenths))
    denominations = Set.of(List.filled_by(1 + rng.below(3), _ => values[rng.below(values.size)]))
    market.kinds["{number}"] = Kind { denominations, buys, gives_change: rng.below(6) == 0 }
  }

  market
}

// Each kind buys few goods, so the one that gives change often can't make up the others' odd cents.
pub fn market_with_coins(edit rng: random.Rng, kinds: Size, coins: [Denomination]) -> Market {
  var market = ordinary_market(edit rng, [100, 200], kinds)
  for name, edit kind in market.kinds {
    kind.buys.retain(_ => rng.below(2) == 0)
    kind.denominations.add(coins[rng.below(coins.size)])
    kind.gives_change = name == "0"
  }

  market
}

// A dozen items, and about $20 of each kind.
pub fn ordinary_sale(edit rng: random.Rng, market: Market) -> Sale {
  var sale = Sale { basket: [], wallet: [] }
  spread = 400 + rng.below(1400)
  for _ in 0..12 {
    sale.basket.push(item("{rng.below(market.goods.size)}", 100 + rng.below(spread)))
  }

  for name, kind in market.kinds {
    for value in kind.denominations {
      worth = (1400 + rng.below(1600)) / kind.denominations.size
      sale.wallet.push(stack(max(worth / value, 1), name, value))
    }
  }

  sale
}

// An ordinary market in which two kinds have the same rules, and a sale there that saves some
// kinds.
pub fn sale_with_twin_kinds(edit rng: random.Rng) -> (Market, Sale) {
  var market = ordinary_market(edit rng, [50, 100, 200, 300, 400, 500])
  market.kinds["1"] = Kind { ..market.kinds.values()[0], denominations: Set.of([100, 300, 400]) }
  sale = Sale { ..ordinary_sale(edit rng, market), saved_kinds: draw_saved(edit rng, market) }
  (market, sale)
}

// An ordinary sale in $2 pieces that saves some kinds, with up to a dozen coins of each kind.
pub fn sale_with_few_coins(edit rng: random.Rng) -> (Market, Sale) {
  var market = ordinary_market(edit rng, [200])
  var sale = ordinary_sale(edit rng, market)
  sale.saved_kinds = draw_saved(edit rng, market)
  for name, edit kind in market.kinds {
    coin = [1, 1, 5, 10][rng.below(4)]
    kind.denominations.add(coin)
    sale.wallet.push(stack(1 + rng.below(12), name, coin))
  }

  (market, sale)
}

// An ordinary sale that saves some kinds, with a card whose balance is held as cents.
pub fn sale_with_card(edit rng: random.Rng) -> (Market, Sale) {
  var market = ordinary_market(edit rng, [100, 200, 500])
  var sale = ordinary_sale(edit rng, market)
  sale.saved_kinds = draw_saved(edit rng, market)

  // The card has the rules of another kind. It may have millions, and so may the basket.
  scale = Int(10).pow(rng.below(6))
  market.kinds["card"] = Kind { ..market.kinds.values()[0], denominations: Set.of([1]) }
  sale.wallet.push(stack(rng.below(20_000 * scale), "card", 1))
  for edit bought in sale.basket { bought.price *= scale }
  (market, sale)
}

// A sale of up to `most` items, with up to that many pieces in each stack.
pub fn busy_sale(edit rng: random.Rng, market: Market, most: Int) -> Sale {
  goods = market.goods.keys() + ["produce", "produce"]
  var sale = Sale { basket: [], wallet: [] }
  for _ in 0..=rng.below(most) {
    sale.basket.push(item(goods[rng.below(goods.size)], 100 + rng.below(1100)))
  }

  for name, kind in market.kinds {
    if rng.below(5) == 0 { continue }
    for value in kind.denominations { sale.wallet.push(stack(rng.below(most + 1), name, value)) }
  }

  sale
}

fn typed(cents: Int) -> Text { "{cents / 100}.{(cents % 100).zero_pad(2)}" }

// A drawn kind may buy nothing, which the format can't say, so each also buys goods that no sale
// has.
pub fn rules_text(market: Market) -> Text {
  var text = "goods unsold {market.goods.keys().join(" ")}\n"
  for name, kind in market.kinds {
    change = if kind.gives_change { "gives-change" } else { "no-change" }
    values = kind.denominations.map(value => typed(value)).join(" ")
    text.add("kind {name} {change} {values} buys unsold {kind.buys.keys().join(" ")}\n")
  }

  text
}

pub fn sale_text(sale: Sale) -> Text {
  var text = ""
  for item in sale.basket {
    text.add("item {typed(item.price)} {item.goods} {item.name}\n")
  }

  if sale.forfeit_limit is some(limit) { text.add("forfeit-limit {typed(limit)}\n") }
  for stack in sale.wallet {
    text.add("hold {stack.count} {stack.kind} {typed(stack.value)}\n")
  }

  for name in sale.saved_kinds { text.add("save {name}\n") }
  text
}
