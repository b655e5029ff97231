// The books of a whole sale balance, given that those of each item and each stack do.
import ./market { Item, Market, Sale, Stack }
import ./money { Cents }
import ./promises {
  accounts_for_each_stack, are_allowed, are_in_order, balances, cash_left_by, handed_over,
  paid_from, paid_toward, pays_each_item, pays_from_each_tender,
}
import ./splits { Payment, Split, Tender }

pub proof fn books_balance(market: Market, sale: Sale, split: Split) {
  require are_allowed(market, sale, split.payments)
  require pays_each_item(sale, split), accounts_for_each_stack(sale, split)
  claim balances(sale, split)

  items_add_up(sale.basket, split.cash, split.payments)
  stacks_add_up(sale.wallet, split.tenders, split.payments)
}

// A stack's excess is less than one piece, so it pays something exactly when any is handed over.
pub proof fn each_tender_pays(sale: Sale, split: Split) {
  require are_in_order(split.payments), accounts_for_each_stack(sale, split)
  claim pays_from_each_tender(split)
}

pub proof fn cash_is_the_rest(market: Market, sale: Sale, split: Split) {
  require are_allowed(market, sale, split.payments), pays_each_item(sale, split)
  claim split.cash.sum() == cash_left_by(sale, split.payments)

  items_add_up(sale.basket, split.cash, split.payments)
}

spec fn toward_first(payments: [Payment], items: Int) -> Int {
  payments.sum(payment => if payment.item < items { payment.amount } else { 0 })
}

spec fn from_first(payments: [Payment], stacks: Int) -> Int {
  payments.sum(payment => if payment.stack < stacks { payment.amount } else { 0 })
}

proof fn one_more(payments: [Payment], at: Int) {
  claim from_first(payments, at + 1) == from_first(payments, at) + paid_from(payments, at)
}

proof fn items_add_up(basket: [Item], cash: [Cents], payments: [Payment]) {
  require cash.size == basket.size
  require every at, item in basket { paid_toward(payments, at) + cash[at] == item.price }
  claim toward_first(payments, basket.size) + cash.sum() == basket.sum(item => item.price)

  if basket.size > 0 {
    last = basket.size - 1
    items_add_up(basket[..last], cash[..last], payments)
  }
}

proof fn stacks_add_up(wallet: [Stack], tenders: [Tender], payments: [Payment]) {
  require tenders.size == wallet.size
  require every at, tender in tenders {
    paid_from(payments, at) + tender.change + tender.forfeited == tender.count * wallet[at].value
  }

  claim handed_over(wallet, tenders)
    == from_first(payments, wallet.size)
      + tenders.sum(tender => tender.change)
      + tenders.sum(tender => tender.forfeited)

  if wallet.size > 0 {
    last = wallet.size - 1
    stacks_add_up(wallet[..last], tenders[..last], payments)
    one_more(payments, last)
  }
}
