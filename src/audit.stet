// Checks a finished split against the sale. It shares nothing with the code that found the split,
// so the promises hold whatever that code does.
import ./floor { cash_floor }
import ./market { Market, Sale }
import ./needs { check_needs }
import ./promises {
  accounts_for_each_stack, are_allowed, are_in_order, cashes_in_no_piece, has_lowest_cash,
  has_rooms, keeps_change_rules, keeps_limit, needs_every_piece, owns_up_to_limit, paid_from,
  paid_toward, pays_each_item, spends_saved_piece,
}
import ./spares
import ./splits { Payment, Split }
import ./swaps { check_rooms }

pub fn passes(market: Market, sale: Sale, split: Split) -> Bool {
  claim if result and split.cost_of_limit == 0 {
    has_lowest_cash(market, sale, split) and split.is_lowest_cash
  }

  claim if result and sale.forfeit_limit is none { split.cost_of_limit == 0 }
  claim if result {
    keeps_limit(sale, split) and owns_up_to_limit(market, sale, split)
  }

  claim if result { are_allowed(market, sale, split.payments) }
  claim if result { are_in_order(split.payments) }
  claim if result {
    pays_each_item(sale, split) and accounts_for_each_stack(sale, split)
  }

  claim if result { keeps_change_rules(market, sale, split) }
  claim if result { has_rooms(market, sale, split) }
  claim if result and not split.is_least_saved { spends_saved_piece(sale, split) }
  claim if result { needs_every_piece(market, sale, split) } by {
    spares.none_is_spare(market, sale, split)
  }

  claim if result { cashes_in_no_piece(market, sale, split) } by {
    spares.none_is_cashed_in(market, sale, split)
  }

  check_payments(market, sale, split.payments)
    and check_order(split.payments)
    and check_items(sale, split)
    and check_stacks(sale, split)
    and check_change(market, sale, split)
    and check_limit(sale, split)
    and check_saving(sale, split)
    and split.cash_due() - split.cost_of_limit == cash_floor(market, sale, split.scarce_goods)
    and check_needs(market, sale, split)
    and check_rooms(market, sale, split)
}

fn check_payments(market: Market, sale: Sale, payments: [Payment]) -> Bool {
  claim result == are_allowed(market, sale, payments)

  payments.all(payment => {
    payment.stack < sale.wallet.size
      and payment.item < sale.basket.size
      and market.may_buy(sale.wallet[payment.stack].kind, sale.basket[payment.item].goods)
  })
}

fn check_order(payments: [Payment]) -> Bool {
  claim result == are_in_order(payments)

  for at, payment in payments {
    if payment.amount == 0 { return false }
    if at == 0 { continue }
    previous = payments[at - 1]
    if (previous.stack, previous.item) >= (payment.stack, payment.item) { return false }
  }

  true
}

fn check_items(sale: Sale, split: Split) -> Bool {
  claim if result { pays_each_item(sale, split) }

  if split.cash.size != sale.basket.size { return false }
  var paid = List.filled(sale.basket.size, 0)
  for done, payment in split.payments {
    invariant every at in 0..paid.size { paid[at] == paid_toward(split.payments[..done], at) }

    paid[payment.item] += payment.amount
  }

  for at, item in sale.basket {
    if paid[at] + split.cash[at] != item.price { return false }
  }

  true
}

fn check_stacks(sale: Sale, split: Split) -> Bool {
  claim if result { accounts_for_each_stack(sale, split) }

  if split.tenders.size != sale.wallet.size { return false }
  var paid = List.filled(sale.wallet.size, 0)
  for done, payment in split.payments {
    invariant every at in 0..paid.size { paid[at] == paid_from(split.payments[..done], at) }

    paid[payment.stack] += payment.amount
  }

  for at, tender in split.tenders {
    stack = sale.wallet[at]
    excess = tender.change + tender.forfeited
    if tender.count > stack.count or excess >= stack.value { return false }
    if paid[at] + excess != tender.count * stack.value { return false }
  }

  true
}

fn check_change(market: Market, sale: Sale, split: Split) -> Bool {
  claim result == keeps_change_rules(market, sale, split)

  if split.tenders.size != sale.wallet.size { return false }
  for at, tender in split.tenders {
    kind = market.kinds.get(sale.wallet[at].kind) else return false
    forbidden = if kind.gives_change { tender.forfeited } else { tender.change }
    if forbidden != 0 { return false }
  }

  true
}

// Only a limit can cost cash, and only then can it be in doubt whether the cash is lowest.
fn check_limit(sale: Sale, split: Split) -> Bool {
  if split.cost_of_limit == 0 and not split.is_lowest_cash { return false }
  limit = sale.forfeit_limit else return split.cost_of_limit == 0
  split.forfeited() <= limit
}

// More can only be kept of the saved kinds if some of them is handed over.
fn check_saving(sale: Sale, split: Split) -> Bool {
  claim result == (split.is_least_saved or spends_saved_piece(sale, split))

  if split.is_least_saved { return true }
  for at, tender in split.tenders {
    if tender.count > 0
        and sale.wallet.get(at) is some(stack)
        and sale.saved_kinds.has(stack.kind) {
      return true
    }
  }

  false
}
