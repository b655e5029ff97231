// Splits a market basket among restricted vouchers, matching tokens and cash.

pub module

import ./audit
import ./books
import ./findings { run_searches }
import ./itemize { Itemized, itemize, needs_of }
import ./market { Market, Refusal, Sale }
import ./promises {
  accounts_for_each_stack, are_allowed, are_in_order, balances, cashes_in_no_piece, has_lowest_cash,
  has_rooms, keeps_change_rules, keeps_limit, needs_every_piece, owns_up_to_limit, pays_each_item,
  pays_from_each_tender, spends_saved_piece,
}
import ./purses { Purses, totals }
import ./rooms { add_rooms }
import ./splits { Split }

// Enough for one search to run for about a third of a second.
pub const default_effort = 20_000_000

// Says which pieces to hand over, what they pay for, and the cash that's still due.
//
// With no limit on the forfeit, the cash due is always the lowest possible. `effort` only limits
// the search for the least wasteful way to get there, and the answer's `is_least_waste` is false if
// it wasn't enough.
//
// If that way forfeits more than the sale's limit, two more searches each get as much effort: one
// for the lowest cash within the limit, which sets `is_lowest_cash`, and one for the least waste.
//
// If the answer would hand over a saved kind, a last search gets as much effort to hand over less.
// If any is still handed over, `is_least_saved` says whether that's known to be as little as will
// do.
//
// Any of those searches that stops early gets as much effort again, to go on by bisection.
pub fn split(market: Market, sale: Sale, effort: Size = default_effort) -> Split fails Refusal {
  claim succeeds == market.accepts(sale)
  claim if succeeds and (sale.forfeit_limit is none or result.cost_of_limit == 0) {
    has_lowest_cash(market, sale, result) and result.is_lowest_cash and result.cost_of_limit == 0
  }

  claim if succeeds {
    keeps_limit(sale, result) and owns_up_to_limit(market, sale, result)
  }

  claim if succeeds { are_allowed(market, sale, result.payments) }
  claim if succeeds {
    are_in_order(result.payments) and pays_from_each_tender(result)
  }

  claim if succeeds {
    pays_each_item(sale, result) and accounts_for_each_stack(sale, result)
  }

  claim if succeeds { keeps_change_rules(market, sale, result) }
  claim if succeeds { needs_every_piece(market, sale, result) }
  claim if succeeds { has_rooms(market, sale, result) }
  claim if succeeds and not result.is_least_saved { spends_saved_piece(sale, result) }

  // The harms: money appears or vanishes, or a piece or a no-change wallet is turned into cash.
  claim if succeeds { balances(sale, result) }
  claim if succeeds { cashes_in_no_piece(market, sale, result) }
  claim if succeeds and result.tenders.sum(tender => tender.change) > 0 {
    any stack in sale.wallet {
      market.kinds.get(stack.kind) is some(kind) and kind.gives_change
    }
  }

  market.check_sale(sale)
  var answer = propose(market, sale, effort)
  add_rooms(market, sale, edit answer)
  if not audit.passes(market, sale, answer) { panic("a split failed its audit") }
  proof books.books_balance(market, sale, answer)
  proof books.each_tender_pays(sale, answer)  // The audit has no check of its own for this.
  answer
}

fn propose(market: Market, sale: Sale, effort: Size) -> Split {
  var purses = Purses(market, sale)
  findings = run_searches(edit purses, sale, effort)
  Itemized { tenders, payments, cash } = take itemize(sale, purses, findings.saving.handfuls)
  needs = needs_of(purses, findings.saving.handfuls, tenders)
  Split {
    tenders,
    payments,
    cash,
    scarce_goods: purses.coverage.scarce_goods(totals(purses.everything())),
    needs,
    cost_of_limit: findings.cost_of_limit,
    is_lowest_cash: findings.is_lowest_cash(),
    is_least_waste: findings.is_least_waste(purses),
    is_least_saved: findings.is_least_saved(purses),
  }
}
