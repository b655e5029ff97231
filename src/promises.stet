// What a split promises, in terms of the market's rules and the sale alone. Only claims use these.

pub module

import ./market { Market, Sale, Stack }
import ./money { max_cents }
import ./splits { Payment, Share, Split, Swap, Tender }

pub spec fn paid_toward(payments: [Payment], item: Int) -> Int {
  payments.sum(payment => if payment.item == item { payment.amount } else { 0 })
}

pub spec fn paid_from(payments: [Payment], stack: Int) -> Int {
  payments.sum(payment => if payment.stack == stack { payment.amount } else { 0 })
}

// Each payment goes from a stack in the wallet to an item in the basket that its kind may buy.
pub spec fn are_allowed(market: Market, sale: Sale, payments: [Payment]) -> Bool {
  every payment in payments {
    payment.stack < sale.wallet.size
      and payment.item < sale.basket.size
      and market.kinds.get(sale.wallet[payment.stack].kind) is some(kind)
      and kind.buys.has(sale.basket[payment.item].goods)
  }
}

// The payments are in the order of the stacks, and then of the items. None is for nothing, and no
// stack pays toward an item twice. A receipt relies on this to list each stack once.
pub spec fn are_in_order(payments: [Payment]) -> Bool {
  every at, payment in payments {
    payment.amount > 0 and every earlier in payments[..at] {
      earlier.stack < payment.stack
        or (earlier.stack == payment.stack and earlier.item < payment.item)
    }
  }
}

// A receipt finds the stacks by their payments, so it would leave out one that paid for nothing.
pub spec fn pays_from_each_tender(split: Split) -> Bool {
  every at, tender in split.tenders {
    (tender.count > 0) == any payment in split.payments { payment.stack == at }
  }
}

// Each item's payments and cash come to exactly its price.
pub spec fn pays_each_item(sale: Sale, split: Split) -> Bool {
  split.cash.size == sale.basket.size and every at, item in sale.basket {
    paid_toward(split.payments, at) + split.cash[at] == item.price
  }
}

// The shopper holds the pieces that are handed over, and each cent of them is spent, given back or
// forfeited. What isn't spent is less than one piece, so none is handed over just for its change.
pub spec fn accounts_for_each_stack(sale: Sale, split: Split) -> Bool {
  split.tenders.size == sale.wallet.size and every at, tender in split.tenders {
    tender.count <= sale.wallet[at].count
      and tender.change + tender.forfeited < sale.wallet[at].value
      and paid_from(split.payments, at) + tender.change + tender.forfeited
        == tender.count * sale.wallet[at].value
  }
}

// A no-change kind gets no change, and a kind that gives change forfeits nothing.
pub spec fn keeps_change_rules(market: Market, sale: Sale, split: Split) -> Bool {
  split.tenders.size == sale.wallet.size and every at, tender in split.tenders {
    market.kinds.get(sale.wallet[at].kind) is some(kind)
      and if kind.gives_change { tender.forfeited == 0 } else { tender.change == 0 }
  }
}

// The face value of all the pieces that are handed over.
pub spec fn handed_over(wallet: [Stack], tenders: [Tender]) -> Int {
  stack = wallet.last() else return 0
  tender = tenders.last() else return 0
  handed_over(wallet[..wallet.size - 1], tenders[..tenders.size - 1]) + tender.count * stack.value
}

// All that the shopper parts with is the basket's price, the change or the forfeit.
pub spec fn balances(sale: Sale, split: Split) -> Bool {
  handed_over(sale.wallet, split.tenders) + split.cash.sum()
    == sale.basket.sum(item => item.price)
      + split.tenders.sum(tender => tender.change)
      + split.tenders.sum(tender => tender.forfeited)
}

// Any way at all to spend the wallet: it keeps to the rules, overpays no item, and overdraws no
// stack. The rest of the basket would be paid in cash.
pub spec fn is_possible(market: Market, sale: Sale, payments: [Payment]) -> Bool {
  are_allowed(market, sale, payments)
    and (every at, item in sale.basket { paid_toward(payments, at) <= item.price })
    and (every at, stack in sale.wallet { paid_from(payments, at) <= stack.count * stack.value })
}

pub spec fn cash_left_by(sale: Sale, payments: [Payment]) -> Int {
  sale.basket.sum(item => item.price) - payments.sum(payment => payment.amount)
}

pub spec fn has_lowest_cash(market: Market, sale: Sale, split: Split) -> Bool {
  every rival: List<Payment> {
    if is_possible(market, sale, rival) { split.cash.sum() <= cash_left_by(sale, rival) }
  }
}

pub spec fn keeps_limit(sale: Sale, split: Split) -> Bool {
  if sale.forfeit_limit is some(limit) { split.tenders.sum(tender => tender.forfeited) <= limit }
}

// No way to pay, whatever it forfeits, saves more cash than the limit is said to cost.
pub spec fn owns_up_to_limit(market: Market, sale: Sale, split: Split) -> Bool {
  every rival: List<Payment> {
    if is_possible(market, sale, rival) {
      split.cash.sum() - split.cost_of_limit <= cash_left_by(sale, rival)
    }
  }
}

pub spec fn spends_saved_piece(sale: Sale, split: Split) -> Bool {
  any at, tender in split.tenders {
    tender.count > 0 and sale.wallet.get(at) is some(stack) and sale.saved_kinds.has(stack.kind)
  }
}

// Any way to spend the pieces that are handed over, less one piece from the stack `kept`.
pub spec fn is_possible_without(
  market: Market,
  sale: Sale,
  split: Split,
  kept: Int,
  payments: [Payment],
) -> Bool {
  is_possible(market, sale, payments)
    and split.tenders.size == sale.wallet.size
    and every at, tender in split.tenders {
      count = if at == kept { tender.count - 1 } else { tender.count }
      paid_from(payments, at) <= count * sale.wallet[at].value
    }
}

// Keeping any piece that's handed over would cost more cash, however the others were spent.
pub spec fn needs_every_piece(market: Market, sale: Sale, split: Split) -> Bool {
  split.tenders.size == sale.wallet.size and every kept, tender in split.tenders {
    every rival: List<Payment> {
      if tender.count > 0 and is_possible_without(market, sale, split, kept, rival) {
        cash_left_by(sale, rival) > split.cash.sum()
      }
    }
  }
}

// Whether `other` may buy every item that the stack at this position pays toward.
pub spec fn could_stand_in(
  market: Market,
  sale: Sale,
  split: Split,
  other: Stack,
  position: Int,
) -> Bool {
  every payment in split.payments {
    if payment.stack == position {
      sale.basket.get(payment.item) is some(item)
        and market.kinds.get(other.kind) is some(kind)
        and kind.buys.has(item.goods)
    }
  }
}

// The change and forfeit of the stack at `at`, if it could stand in for the one at `position`.
pub spec fn stand_in_excess(
  market: Market,
  sale: Sale,
  split: Split,
  at: Int,
  position: Int,
) -> Int {
  other = sale.wallet.get(at) else return 0
  tender = split.tenders.get(at) else return 0
  if could_stand_in(market, sale, split, other, position) {
    tender.change + tender.forfeited
  } else {
    0
  }
}

// No piece comes back whole as change, on its own stack or by way of others. All the change and
// forfeit on the stacks that could have paid in its place comes to less than the piece.
pub spec fn cashes_in_no_piece(market: Market, sale: Sale, split: Split) -> Bool {
  split.tenders.size == sale.wallet.size and every position, tender in split.tenders {
    if tender.count > 0 {
      range_list(0, sale.wallet.size).sum(at => stand_in_excess(market, sale, split, at, position))
        < sale.wallet[position].value
    }
  }
}

pub spec fn is_no_change(market: Market, kind: Str) -> Bool {
  market.kinds.get(kind) is some(rules) and not rules.gives_change
}

// The face value that's handed over of this kind, or 0 if it gives change.
pub spec fn no_change_funds(market: Market, wallet: [Stack], tenders: [Tender], kind: Str) -> Int {
  stack = wallet.last() else return 0
  tender = tenders.last() else return 0
  no_change_funds(market, wallet[..wallet.size - 1], tenders[..tenders.size - 1], kind)
    + if stack.kind == kind and is_no_change(market, kind) { tender.count * stack.value } else { 0 }
}

// What all the no-change pieces pay toward this category.
pub spec fn no_change_paid(market: Market, sale: Sale, payments: [Payment], goods: Str) -> Int {
  payments.sum(payment => {
    is_counted = sale.wallet.get(payment.stack) is some(stack)
      and sale.basket.get(payment.item) is some(item)
      and is_no_change(market, stack.kind)
      and item.goods == goods
    if is_counted { payment.amount } else { 0 }
  })
}

pub spec fn shared_from(shares: [Share], kind: Str) -> Int {
  shares.sum(share => if share.kind == kind { share.amount } else { 0 })
}

pub spec fn shared_toward(shares: [Share], goods: Str) -> Int {
  shares.sum(share => if share.goods == goods { share.amount } else { 0 })
}

// The no-change pieces that are handed over could pay just what they do toward each category,
// within the rules, and still have what's freed. So the cash and the other pieces needn't change at
// all.
pub spec fn is_sound_swap(market: Market, sale: Sale, split: Split, swap: Swap) -> Bool {
  (every share in swap.shares { market.may_buy(share.kind, share.goods) })
    and (every goods: Text {
      shared_toward(swap.shares, goods) == no_change_paid(market, sale, split.payments, goods)
    })
    and every kind: Text {
      shared_from(swap.shares, kind) + (swap.freed.get(kind) else 0)
        <= no_change_funds(market, sale.wallet, split.tenders, kind)
    }
}

// What a swap frees of the kinds that may buy these goods.
pub spec fn freed_for(market: Market, swap: Swap, goods: Str) -> Int {
  swap.freed.entry_list()
    .sum(entry => if market.may_buy(entry.key, goods) { entry.value } else { 0 })
}

// Each room could be paid for out of money that's forfeited now, and fits in the largest basket.
pub spec fn has_rooms(market: Market, sale: Sale, split: Split) -> Bool {
  every room in split.rooms {
    split.swaps.get(room.swap) is some(swap)
      and is_sound_swap(market, sale, split, swap)
      and room.amount <= freed_for(market, swap, room.goods)
      and sale.basket.sum(item => item.price) + room.amount <= max_cents
  }
}
