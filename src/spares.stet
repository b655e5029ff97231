// No piece is spare. The pieces that are handed over have a floor of their own, for any goods, and
// keeping a piece that may buy them raises it by that piece. If it then passes the cash due, the
// piece is needed.
import ./books
import ./floor { buys_scarce, each_is_marked, from_marked, prices_limit, scarce_price }
import ./market { Market, Sale, Stack }
import ./promises {
  accounts_for_each_stack, are_allowed, cash_left_by, cashes_in_no_piece, could_stand_in,
  is_possible_without, needs_every_piece, paid_from, paid_toward, pays_each_item, stand_in_excess,
}
import ./splits { Payment, Split, Tender }

spec fn scarce_part(market: Market, scarce: Set<Text>, stack: Stack, tender: Tender) -> Int {
  if buys_scarce(market, scarce, stack) { tender.count * stack.value } else { 0 }
}

// The face value of the pieces that are handed over and may buy any scarce goods.
pub spec fn handed_funds(
  market: Market,
  scarce: Set<Text>,
  wallet: [Stack],
  tenders: [Tender],
) -> Int {
  stack = wallet.last() else return 0
  tender = tenders.last() else return 0
  handed_funds(market, scarce, wallet[..wallet.size - 1], tenders[..tenders.size - 1])
    + scarce_part(market, scarce, stack, tender)
}

pub spec fn handed_floor(market: Market, sale: Sale, split: Split, scarce: Set<Text>) -> Int {
  sale.basket.sum(item => scarce_price(scarce, item))
    - handed_funds(market, scarce, sale.wallet, split.tenders)
}

pub spec fn is_needed_for(
  market: Market,
  sale: Sale,
  split: Split,
  stack: Stack,
  scarce: Set<Text>,
) -> Bool {
  buys_scarce(market, scarce, stack)
    and handed_floor(market, sale, split, scarce) + stack.value > split.cash.sum()
}

pub spec fn has_reason(market: Market, sale: Sale, split: Split, stack: Stack) -> Bool {
  any need in split.needs { is_needed_for(market, sale, split, stack, need.goods) }
}

pub spec fn has_reasons(market: Market, sale: Sale, split: Split) -> Bool {
  split.tenders.size == sale.wallet.size and every at, tender in split.tenders {
    if tender.count > 0 { has_reason(market, sale, split, sale.wallet[at]) }
  }
}

pub proof fn none_is_spare(market: Market, sale: Sale, split: Split) {
  require has_reasons(market, sale, split)
  claim needs_every_piece(market, sale, split)

  prove every kept, tender in split.tenders {
    every rival: List<Payment> {
      if tender.count > 0 and is_possible_without(market, sale, split, kept, rival) {
        cash_left_by(sale, rival) > split.cash.sum()
      }
    }
  } by {
    keeping_costs_cash(market, sale, split, kept, rival)
  }
}

proof fn keeping_costs_cash(market: Market, sale: Sale, split: Split, kept: Int, rival: [Payment]) {
  require 0 <= kept < sale.wallet.size, has_reason(market, sale, split, sale.wallet[kept])
  require is_possible_without(market, sale, split, kept, rival)
  claim cash_left_by(sale, rival) > split.cash.sum()

  stack = sale.wallet[kept]
  if split.needs.first_where(it => is_needed_for(market, sale, split, stack, it.goods))
      is some(need) {
    marks = sale.wallet.map(each => buys_scarce(market, need.goods, each))
    unspent = sale.wallet.map(_ => 0).with_item_at(kept, stack.value)
    unspent_raises_floor(market, sale, split, need.goods, rival, marks, unspent)
  }
}

pub proof fn none_is_cashed_in(market: Market, sale: Sale, split: Split) {
  require has_reasons(market, sale, split), are_allowed(market, sale, split.payments)
  require pays_each_item(sale, split), accounts_for_each_stack(sale, split)
  claim cashes_in_no_piece(market, sale, split)

  prove every position, tender in split.tenders {
    if tender.count > 0 {
      range_list(0, sale.wallet.size).sum(at => stand_in_excess(market, sale, split, at, position))
        < sale.wallet[position].value
    }
  } by {
    excess_is_less(market, sale, split, position)
  }
}

// A needed stack pays toward the goods that it's needed for, so its stand-ins may buy them too, and
// their excess counts against the same floor.
proof fn excess_is_less(market: Market, sale: Sale, split: Split, position: Int) {
  require are_allowed(market, sale, split.payments)
  require pays_each_item(sale, split), accounts_for_each_stack(sale, split)
  require 0 <= position < sale.wallet.size, split.tenders[position].count > 0
  require has_reason(market, sale, split, sale.wallet[position])
  claim range_list(0, sale.wallet.size)
      .sum(at => stand_in_excess(market, sale, split, at, position))
    < sale.wallet[position].value

  books.cash_is_the_rest(market, sale, split)
  stack = sale.wallet[position]
  if split.needs.first_where(it => is_needed_for(market, sale, split, stack, it.goods))
      is some(need) {
    marks = sale.wallet.map(each => buys_scarce(market, need.goods, each))
    if split.payments.first_where(
      it => it.stack == position and need.goods.has(sale.basket[it.item].goods)
    ) is some(payment) {
      prove every other in sale.wallet {
        if could_stand_in(market, sale, split, other, position) {
          buys_scarce(market, need.goods, other)
        }
      }

      excess = range_list(0, sale.wallet.size)
        .map(at => stand_in_excess(market, sale, split, at, position))
      unspent_raises_floor(market, sale, split, need.goods, split.payments, marks, excess)
    } else {
      // It pays toward none of them, so a whole piece goes unspent on them, which can't be.
      unspent = sale.wallet.map(_ => 0).with_item_at(position, stack.value)
      unspent_raises_floor(
        market,
        sale,
        split,
        need.goods,
        split.payments,
        marks.with_item_at(position, false),
        unspent,
      )
    }
  }
}

// Only the marked stacks pay toward scarce goods. So whatever is left unspent of the pieces that
// may buy those goods has to be made up in cash.
proof fn unspent_raises_floor(
  market: Market,
  sale: Sale,
  split: Split,
  scarce: Set<Text>,
  payments: [Payment],
  marks: [Bool],
  unspent: [Int],
) {
  require split.tenders.size == marks.size == unspent.size == sale.wallet.size
  require are_allowed(market, sale, payments)
  require every at, item in sale.basket { paid_toward(payments, at) <= item.price }
  require every payment in payments {
    marks[payment.stack] or not scarce.has(sale.basket[payment.item].goods)
  }

  require every at, stack in sale.wallet {
    (if marks[at] { paid_from(payments, at) } else { 0 }) + unspent[at]
      <= scarce_part(market, scarce, stack, split.tenders[at])
  }

  claim handed_floor(market, sale, split, scarce) + unspent.sum() <= cash_left_by(sale, payments)

  items = sale.basket.map(item => not scarce.has(item.goods))
  each_is_marked(payments, items, marks)
  prices_limit(sale.basket, scarce, payments, items)
  tenders_limit(market, scarce, sale.wallet, split.tenders, payments, marks, unspent)
}

proof fn tenders_limit(
  market: Market,
  scarce: Set<Text>,
  wallet: [Stack],
  tenders: [Tender],
  payments: [Payment],
  marks: [Bool],
  unspent: [Int],
) {
  require tenders.size == marks.size == unspent.size == wallet.size
  require every at, stack in wallet {
    (if marks[at] { paid_from(payments, at) } else { 0 }) + unspent[at]
      <= scarce_part(market, scarce, stack, tenders[at])
  }

  claim from_marked(payments, marks) + unspent.sum()
    <= handed_funds(market, scarce, wallet, tenders)

  if wallet.size > 0 {
    last = wallet.size - 1
    tenders_limit(
      market,
      scarce,
      wallet[..last],
      tenders[..last],
      payments,
      marks[..last],
      unspent[..last],
    )
  }
}
