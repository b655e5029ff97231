// A floor under the cash due. Pick any goods: the shopper has to pay in cash at least what they
// cost, less every piece that may buy any of them. So a split that meets a floor can't be beaten.
import ./market { Item, Market, Sale, Stack }
import ./promises { are_allowed, cash_left_by, is_possible, paid_from, paid_toward }
import ./splits { Payment }

pub fn cash_floor(market: Market, sale: Sale, scarce: Set<Text>) -> Int {
  claim every rival: List<Payment> {
    if is_possible(market, sale, rival) { result <= cash_left_by(sale, rival) }
  } by {
    nothing_beats_the_floor(market, sale, scarce, rival)
  }

  var floor = 0
  for item in sale.basket {
    if scarce.has(item.goods) { floor += item.price }
  }

  spec cost = floor
  for done, stack in sale.wallet {
    invariant floor == cost - sale.wallet[..done].sum(each => scarce_funds(market, scarce, each))

    if market.kinds.get(stack.kind) is some(kind) and kind.buys.any(goods => scarce.has(goods)) {
      floor -= stack.count * stack.value
    }
  }

  floor
}

pub spec fn scarce_price(scarce: Set<Text>, item: Item) -> Int {
  if scarce.has(item.goods) { item.price } else { 0 }
}

pub spec fn buys_scarce(market: Market, scarce: Set<Text>, stack: Stack) -> Bool {
  market.kinds.get(stack.kind) is some(kind) and any goods in kind.buys { scarce.has(goods) }
}

spec fn scarce_funds(market: Market, scarce: Set<Text>, stack: Stack) -> Int {
  if buys_scarce(market, scarce, stack) { stack.count * stack.value } else { 0 }
}

// What's paid toward the marked items, and from the marked stacks.
pub spec fn toward_marked(payments: [Payment], marks: [Bool]) -> Int {
  payments.sum(payment => if marks.get(payment.item) == true { payment.amount } else { 0 })
}

pub spec fn from_marked(payments: [Payment], marks: [Bool]) -> Int {
  payments.sum(payment => if marks.get(payment.stack) == true { payment.amount } else { 0 })
}

// Each payment is either toward an item that isn't scarce, or from a stack that buys scarce goods.
// The first sort are limited by those items' prices, and the second by those stacks' values.
proof fn nothing_beats_the_floor(market: Market, sale: Sale, scarce: Set<Text>, rival: [Payment]) {
  claim if is_possible(market, sale, rival) {
    sale.basket.sum(item => scarce_price(scarce, item))
        - sale.wallet.sum(stack => scarce_funds(market, scarce, stack))
      <= cash_left_by(sale, rival)
  }

  if is_possible(market, sale, rival) {
    items = sale.basket.map(item => not scarce.has(item.goods))
    stacks = sale.wallet.map(stack => buys_scarce(market, scarce, stack))
    each_is_marked(rival, items, stacks)
    prices_limit(sale.basket, scarce, rival, items)
    values_limit(market, sale.wallet, scarce, rival, stacks)
  }
}

pub proof fn each_is_marked(payments: [Payment], items: [Bool], stacks: [Bool]) {
  require every payment in payments {
    items.get(payment.item) == true or stacks.get(payment.stack) == true
  }

  claim payments.sum(payment => payment.amount)
    <= toward_marked(payments, items) + from_marked(payments, stacks)
}

pub proof fn prices_limit(basket: [Item], scarce: Set<Text>, payments: [Payment], marks: [Bool]) {
  require marks.size == basket.size
  require every at, item in basket {
    marks[at] == not scarce.has(item.goods) and paid_toward(payments, at) <= item.price
  }

  claim toward_marked(payments, marks)
    <= basket.sum(item => item.price) - basket.sum(item => scarce_price(scarce, item))

  if basket.size > 0 {
    last = basket.size - 1
    prices_limit(basket[..last], scarce, payments, marks[..last])
  }
}

proof fn values_limit(
  market: Market,
  wallet: [Stack],
  scarce: Set<Text>,
  payments: [Payment],
  marks: [Bool],
) {
  require marks.size == wallet.size
  require every at, stack in wallet {
    marks[at] == buys_scarce(market, scarce, stack)
      and paid_from(payments, at) <= stack.count * stack.value
  }

  claim from_marked(payments, marks) <= wallet.sum(stack => scarce_funds(market, scarce, stack))

  if wallet.size > 0 {
    last = wallet.size - 1
    values_limit(market, wallet[..last], scarce, payments, marks[..last])
  }
}
