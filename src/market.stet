// What a split starts from: the market's rules, and one shopper's basket and wallet.

pub module

import ./money { Cents, Denomination, dollars, max_cents }

// The rules for one kind of voucher or token.
pub data Kind { denominations: Set<Denomination>, buys: Set<Text>, gives_change: Bool }

// `goods` names every category that's sold, including those that only cash can buy.
pub data Market { goods: Set<Text>, kinds: Map<Text, Kind> }

pub data Item { name: Text, goods: Text, price: Cents }

// Some identical pieces that the shopper holds.
pub data Stack { kind: Text, value: Denomination, count: Size }

pub data Sale {
  basket: List<Item>,
  wallet: List<Stack>,
  forfeit_limit: Cents? = none,    // The most that the shopper will forfeit on the whole sale.
  saved_kinds: Set<Text> = Set(),  // Those that the shopper would rather keep for another day.
}

// Why a sale is refused. Passing over a misspelled name would cost the shopper cash.
pub type Refusal =
  | unknown_goods(Text)
  | unknown_kind(Text)
  | unknown_denomination(kind: Text, value: Denomination)
  | basket_too_large

pub Refusal is Shown {
  fn text(self) -> Text {
    match self {
      :unknown_goods(goods) => "the market has no goods called \"{goods}\""
      :unknown_kind(kind) => "the market has no kind of payment called \"{kind}\""
      :unknown_denomination(kind, value) => "{kind} doesn't come in {dollars(value)}"
      :basket_too_large => "the basket comes to more than {dollars(max_cents)}"
    }
  }
}

pub fn Market.may_buy(self, kind: Str, goods: Str) -> Bool {
  @kinds.get(kind) is some(rules) and rules.buys.has(goods)
}

// Whether the market's rules cover everything that they and the sale name.
pub spec fn Market.accepts(self, sale: Sale) -> Bool {
  (every _, kind in @kinds {
    every goods in kind.buys { @goods.has(goods) }
  })
    and (every item in sale.basket { @goods.has(item.goods) })
    and (every stack in sale.wallet {
      @kinds.get(stack.kind) is some(kind) and kind.denominations.has(stack.value)
    })
    and (every name in sale.saved_kinds { @kinds.has(name) })
    and sale.basket.sum(item => item.price) <= max_cents
}

pub fn Market.check_sale(self, sale: Sale) fails Refusal {
  claim succeeds == @accepts(sale)

  for _, kind in @kinds { @check_kind(kind) }
  for item in sale.basket { @check_goods(item.goods) }
  for stack in sale.wallet { @check_stack(stack) }
  for name in sale.saved_kinds { @check_kind_name(name) }
  if sale.basket.sum(item => i128(item.price)) > max_cents { fail :basket_too_large }
}

pub fn Market.check_kind(self, kind: Kind) fails Refusal {
  claim succeeds == every goods in kind.buys { @goods.has(goods) }

  for goods in kind.buys { @check_goods(goods) }
}

pub fn Market.check_goods(self, goods: Str) fails Refusal {
  claim succeeds == @goods.has(goods)

  if not @goods.has(goods) { fail :unknown_goods(goods) }
}

pub fn Market.check_kind_name(self, name: Str) fails Refusal {
  claim succeeds == @kinds.has(name)

  if not @kinds.has(name) { fail :unknown_kind(name) }
}

pub fn Market.check_stack(self, stack: Stack) fails Refusal {
  claim succeeds == (@kinds.get(stack.kind) is some(kind) and kind.denominations.has(stack.value))

  kind = @kinds.get(stack.kind) else fail :unknown_kind(stack.kind)
  if not kind.denominations.has(stack.value) { fail :unknown_denomination(stack.kind, stack.value) }
}
