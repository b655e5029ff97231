// A small market, and short ways to write a sale, for the other tests.
import ./market { Item, Kind, Market, Sale, Stack }
import ./money { Cents, Denomination }
import ./splits { Split }
import ./tender

// The tests of sales with coins use a small part of the usual effort, which a search often uses up.
pub const little_effort = tender.default_effort / 20

pub const example_rules: [u8] = embed "../examples/rules.txt"

pub const five_kinds = """
  goods produce dairy bread honey crafts
  kind match no-change 2 buys produce
  kind senior no-change 5 buys produce honey
  kind wic no-change 5 buys produce dairy
  kind bakery no-change 3 buys bread
  kind health gives-change 5 buys produce dairy
  """

pub fn no_change(denominations: [Denomination], buys: List<Text>) -> Kind {
  Kind { denominations: Set.of(denominations), buys: Set.of(buys), gives_change: false }
}

pub fn with_change(denominations: [Denomination], buys: List<Text>) -> Kind {
  Kind { ..no_change(denominations, buys), gives_change: true }
}

pub fn farmers_market() -> Market {
  var market = Market { goods: Set(), kinds: Map() }
  for goods in ["produce", "dairy", "bread", "honey", "soap"] { market.goods.add(goods) }
  market.kinds["snap"] = no_change([100, 500], ["produce", "dairy", "bread", "honey"])
  market.kinds["match"] = no_change([100, 200], ["produce"])
  market.kinds["senior"] = no_change([300, 400, 500], ["produce", "honey"])
  market.kinds["health"] = with_change([500, 1000], ["produce", "dairy"])
  market
}

// Nine programs at one market, with what each may buy.
pub fn busy_market() -> Market {
  var market = farmers_market()
  market.kinds["kids"] = no_change([200], ["produce"])
  market.kinds["fmnp"] = no_change([400], ["produce"])
  market.kinds["rx"] = no_change([500], ["produce"])
  market.kinds["wic"] = no_change([100], ["dairy", "bread"])
  market.kinds["credit"] = with_change([500], market.goods.keys())
  market
}

pub fn item(goods: Str, price: Cents) -> Item { Item { name: goods, goods, price } }

pub fn stack(count: Size, kind: Str, value: Denomination) -> Stack { Stack { kind, value, count } }

pub fn sale(basket: List<Item>, wallet: List<Stack>) -> Sale { Sale { basket, wallet } }

// How many pieces of each stack are handed over.
pub fn counts(split: Split) -> List<Int> { split.tenders.map(each => Int(each.count)) }

// The face value that's handed over of the saved kinds.
pub fn saved_in(sale: Sale, split: Split) -> Int {
  var saved = 0
  for at, held in sale.wallet {
    if sale.saved_kinds.has(held.kind) { saved += split.tenders[at].count * held.value }
  }

  saved
}
