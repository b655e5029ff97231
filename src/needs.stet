// The audit's check that a split gives a true reason for each piece that it hands over.
import ./floor { scarce_price }
import ./market { Item, Market, Sale, Stack }
import ./spares { handed_floor, handed_funds, has_reason, has_reasons, is_needed_for }
import ./splits { Split, Tender }

// The sale is added up by goods and by kind first, so that it isn't read again for each need.
pub fn check_needs(market: Market, sale: Sale, split: Split) -> Bool {
  claim if result { has_reasons(market, sale, split) }

  if split.tenders.size != sale.wallet.size { return false }
  costs = costs_by_goods(sale.basket)
  funds = handed_funds_by_kind(market, sale.wallet, split.tenders)
  cash_due = split.cash_due()

  var is_needed = List.filled(sale.wallet.size, false)
  for need in split.needs {
    floor = scarce_cost(costs, need.goods) - scarce_value(market, funds, need.goods)

    // The totals give the same floor as the items and stacks would, taken one by one.
    prove floor == handed_floor(market, sale, split, need.goods)
    for position in need.stacks {
      invariant every at in 0..is_needed.size {
        if is_needed[at] { has_reason(market, sale, split, sale.wallet[at]) }
      }

      stack = sale.wallet.get(position) else return false
      if not may_buy_any(market, stack.kind, need.goods) { return false }
      if floor + stack.value <= cash_due { return false }
      is_needed[position] = true
    }
  }

  for at, tender in split.tenders {
    if tender.count > 0 and not is_needed[at] { return false }
  }

  true
}

fn may_buy_any(market: Market, kind: Str, scarce: Set<Text>) -> Bool {
  claim result == kind_buys(market, kind, scarce)

  market.kinds.get(kind) is some(rules) and rules.buys.any(goods => scarce.has(goods))
}

spec fn kind_buys(market: Market, kind: Str, scarce: Set<Text>) -> Bool {
  market.kinds.get(kind) is some(rules) and any goods in rules.buys { scarce.has(goods) }
}

spec fn cost_in(costs: Map<Text, Int>, scarce: Set<Text>) -> Int {
  costs.entry_list().sum(entry => if scarce.has(entry.key) { entry.value } else { 0 })
}

spec fn value_in(market: Market, funds: Map<Text, Int>, scarce: Set<Text>) -> Int {
  funds.entry_list()
    .sum(entry => if kind_buys(market, entry.key, scarce) { entry.value } else { 0 })
}

fn scarce_cost(costs: Map<Text, Int>, scarce: Set<Text>) -> Int {
  claim result == cost_in(costs, scarce)

  var total = 0
  for goods, cost in costs {
    if scarce.has(goods) { total += cost }
  }

  total
}

fn scarce_value(market: Market, funds: Map<Text, Int>, scarce: Set<Text>) -> Int {
  claim result == value_in(market, funds, scarce)

  var total = 0
  for kind, value in funds {
    if may_buy_any(market, kind, scarce) { total += value }
  }

  total
}

fn costs_by_goods(basket: [Item]) -> Map<Text, Int> {
  claim every scarce: Set<Text> {
    cost_in(result, scarce) == basket.sum(item => scarce_price(scarce, item))
  }

  var costs = Map<Text, Int>()
  for done, item in basket {
    invariant every scarce: Set<Text> {
      cost_in(costs, scarce) == basket[..done].sum(each => scarce_price(scarce, each))
    }

    costs.get_or_insert(item.goods, 0) += item.price
  }

  costs
}

fn handed_funds_by_kind(market: Market, wallet: [Stack], tenders: [Tender]) -> Map<Text, Int> {
  require tenders.size == wallet.size
  claim every scarce: Set<Text> {
    value_in(market, result, scarce) == handed_funds(market, scarce, wallet, tenders)
  }

  var funds = Map<Text, Int>()
  for done, stack in wallet {
    invariant every scarce: Set<Text> {
      value_in(market, funds, scarce)
        == handed_funds(market, scarce, wallet[..done], tenders[..done])
    }

    funds.get_or_insert(stack.kind, 0) += tenders[done].count * stack.value
  }

  funds
}
