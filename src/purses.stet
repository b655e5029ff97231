// A wallet sorted into purses, and the handfuls that can be taken out.
import ./coverage { Coverage }
import ./market { Market, Sale }
import ./money { Cents, Denomination }

// What a kind's pieces may be used for. `buys` is sorted.
pub data Rules { buys: List<Text>, gives_change: Bool }

// Kinds with the same rules share a purse, so that the search doesn't try every mix of them.
// `lots` has the largest pieces first, and `step` is the greatest common divisor of their values.
// `saved_step` is that of the saved lots alone, or 0 if there are none.
pub data Purse { rules: Rules, lots: List<Lot>, step: Int, saved_step: Int = 0 }

fn Purse.new(rules: Rules, lots: [Lot]) -> Purse {
  var step = 0
  for lot in lots { step = step.gcd(lot.value) }
  Purse { rules, lots: lots.sorted_by(lot => -lot.value), step }
}

// The wallet's stacks of one kind and value, taken together, so that no search can depend on how
// the pieces were typed. `positions` has where those stacks are in the wallet.
pub data Lot { positions: List<Size>, value: Denomination, count: Size, is_saved: Bool = false }

// How many pieces are taken from each of a purse's lots, and what they come to.
pub data Handful { counts: List<Int>, total: Int }

// The purses are in the order in which the shopper would rather spend them, and are the payers of
// `coverage`. No-change kinds come first, so that an excess falls where it's given back. Then come
// the kinds that buy least, since the others are more use next time.
pub data Purses { all: List<Purse>, coverage: Coverage }

pub fn Purses.new(market: Market, sale: Sale) -> Purses {
  var costs = Map<Text, Cents>()
  for item in sale.basket { costs.get_or_insert(item.goods, 0) += item.price }
  basket_total = costs.values().sum()

  var by_kind = Map<Text, Map<Denomination, Lot>>()
  for position, stack in sale.wallet {
    if stack.count == 0 { continue }
    edit lot = by_kind
      .get_or_insert(stack.kind, Map())
      .get_or_insert(stack.value, Lot { positions: [], value: stack.value, count: 0 })
    lot.positions.push(position)

    // Pieces beyond the price of the whole basket can't matter, and their sum might overflow.
    lot.count = min(lot.count + stack.count, basket_total / stack.value + 1)
  }

  // A pool's place in a tie is that of its first kind, even if the shopper holds none of that kind.
  var pools = Map<Rules, List<Lot>>()
  for name, kind in market.kinds {
    rules = Rules { buys: kind.buys.keys().sorted(), gives_change: kind.gives_change }
    edit pool = pools.get_or_insert(rules, [])
    if by_kind.get(name) is some(by_value) { pool.extend(by_value.values()) }
  }

  pools.retain((_, lots) => not lots.is_empty())
  var all = pools.map((rules, lots) => Purse(rules, lots))
  all.sort_by(purse => (purse.rules.gives_change, purse.rules.buys.size))
  coverage = Coverage(all.map(purse => purse.rules.buys), costs)
  Purses { all, coverage }
}

// Until this is called, nothing that's done with the purses can depend on what's saved.
pub fn Purses.mark_saved(edit self, sale: Sale) {
  for edit purse in @all {
    for edit lot in purse.lots {
      lot.is_saved = sale.saved_kinds.has(sale.wallet[lot.positions[0]].kind)
    }

    for lot in purse.lots {
      if lot.is_saved { purse.saved_step = purse.saved_step.gcd(lot.value) }
    }
  }
}

// The face value of a handful's pieces that the shopper would rather save.
pub fn Purse.saved_in(self, handful: Handful) -> Int {
  var saved = 0
  for at, lot in @lots {
    if lot.is_saved { saved += handful.counts[at] * lot.value }
  }

  saved
}

pub fn Purse.nothing(self) -> Handful { Handful { counts: List.filled(@lots.size, 0), total: 0 } }

pub fn Purse.everything(self) -> Handful {
  Handful {
    counts: @lots.map(lot => Int(lot.count)),
    total: @lots.sum(lot => lot.value * lot.count),
  }
}

pub fn Purses.everything(self) -> List<Handful> { @all.map(purse => purse.everything()) }

pub fn totals(handfuls: [Handful]) -> List<Int> { handfuls.map(handful => handful.total) }

// Puts back pieces until each one that's left is needed to cover as much as before. One pass is
// enough, since putting a piece back never makes another one less needed.
pub fn Purses.put_back_spares(self, edit handfuls: List<Handful>) {
  var amounts = totals(handfuls)
  covered = @coverage.covered(amounts)
  for at, purse in reverse @all {
    amounts[at] = 0
    needed = covered - @coverage.covered(amounts)

    edit handful = handfuls[at]
    for index, lot in purse.lots {
      spare = min(handful.counts[index], (handful.total - needed) / lot.value)
      handful.counts[index] -= spare
      handful.total -= spare * lot.value
    }

    amounts[at] = handful.total
  }
}

// What each handful pays, if each pays all that it can without lowering what the earlier ones pay.
pub fn Purses.spending(self, handfuls: [Handful]) -> List<Int> {
  var spent = List.filled(handfuls.size, 0), covered = 0
  for at, handful in handfuls {
    spent[at] = handful.total
    spent[at] = @coverage.covered(spent) - covered
    covered += spent[at]
  }

  spent
}
