// The audit's check that a split gives a true way to make each room that it shows.
import ./market { Market, Sale }
import ./money { Cents, max_cents }
import ./promises {
  freed_for, has_rooms, is_no_change, is_sound_swap, no_change_funds, no_change_paid, shared_from,
  shared_toward,
}
import ./splits { Split, Swap }

// The sale is added up by kind and by goods first, so that it isn't read again for each swap.
pub fn check_rooms(market: Market, sale: Sale, split: Split) -> Bool {
  claim if result { has_rooms(market, sale, split) }

  if split.rooms.is_empty() { return true }
  funds = no_change_funds_by_kind(market, sale, split)
  paid = no_change_paid_by_goods(market, sale, split)
  for swap in split.swaps {
    if not check_swap(market, funds, paid, swap) { return false }
  }

  basket_total = sale.basket.sum(item => item.price)
  for room in split.rooms {
    swap = split.swaps.get(room.swap) else return false
    if room.amount > value_freed(market, swap, room.goods) { return false }
    if basket_total + room.amount > max_cents { return false }
  }

  true
}

fn check_swap(market: Market, funds: Map<Text, Int>, paid: Map<Text, Int>, swap: Swap) -> Bool {
  claim if result {
    every share in swap.shares { market.may_buy(share.kind, share.goods) }
  }

  claim if result {
    every kind: Text {
      shared_from(swap.shares, kind) + (swap.freed.get(kind) else 0) <= (funds.get(kind) else 0)
    }
  }

  claim if result {
    every goods: Text {
      shared_toward(swap.shares, goods) == (paid.get(goods) else 0)
    }
  }

  var left = copy funds, owed = copy paid
  for done, share in swap.shares {
    invariant every kind: Text {
      (left.get(kind) else 0) == (funds.get(kind) else 0) - shared_from(swap.shares[..done], kind)
    }

    invariant every goods: Text {
      (owed.get(goods) else 0)
        == (paid.get(goods) else 0) - shared_toward(swap.shares[..done], goods)
    }

    if not market.may_buy(share.kind, share.goods) { return false }
    left.get_or_insert(share.kind, 0) -= share.amount
    owed.get_or_insert(share.goods, 0) -= share.amount
  }

  left.all((_, value) => value >= 0)
    and owed.all((_, amount) => amount == 0)
    and swap.freed.all((kind, amount) => amount <= (left.get(kind) else 0))
}

fn value_freed(market: Market, swap: Swap, goods: Str) -> Int {
  claim result == freed_for(market, swap, goods)

  var total = 0
  for kind, amount in swap.freed {
    if market.may_buy(kind, goods) { total += amount }
  }

  total
}

fn gives_no_change(market: Market, kind: Str) -> Bool {
  claim result == is_no_change(market, kind)

  market.kinds.get(kind) is some(rules) and not rules.gives_change
}

fn no_change_funds_by_kind(market: Market, sale: Sale, split: Split) -> Map<Text, Int> {
  require split.tenders.size == sale.wallet.size
  claim every kind: Text {
    (result.get(kind) else 0) == no_change_funds(market, sale.wallet, split.tenders, kind)
  }

  var funds = Map<Text, Int>()
  for done, stack in sale.wallet {
    invariant every kind: Text {
      (funds.get(kind) else 0)
        == no_change_funds(market, sale.wallet[..done], split.tenders[..done], kind)
    }

    if gives_no_change(market, stack.kind) {
      funds.get_or_insert(stack.kind, 0) += split.tenders[done].count * stack.value
    }
  }

  funds
}

fn no_change_paid_by_goods(market: Market, sale: Sale, split: Split) -> Map<Text, Int> {
  claim every goods: Text {
    (result.get(goods) else 0) == no_change_paid(market, sale, split.payments, goods)
  }

  var paid = Map<Text, Int>()
  for payment in split.payments {
    if gives_no_change(market, sale.wallet[payment.stack].kind) {
      paid.get_or_insert(sale.basket[payment.item].goods, 0) += payment.amount
    }
  }

  paid
}
