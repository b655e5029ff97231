// Splits a market basket among restricted vouchers, matching tokens and cash.

pub module

import ./audit
import ./itemize { itemize }
import ./market { Market, Refusal, Sale }
import ./promises {
  accounts_for_each_stack, are_allowed, has_lowest_cash, keeps_change_rules, pays_each_item,
}
import ./purses { Purses }
import ./splits { Split }

// Says which pieces to hand over, what they pay for, and the cash that's still due.
pub fn split(market: Market, sale: Sale) -> Split fails Refusal {
  claim succeeds == market.accepts(sale)
  claim if succeeds { has_lowest_cash(market, sale, result) }
  claim if succeeds { are_allowed(market, sale, result.payments) }
  claim if succeeds {
    pays_each_item(sale, result) and accounts_for_each_stack(sale, result)
  }

  claim if succeeds { keeps_change_rules(market, sale, result) }

  market.check_sale(sale)
  answer = propose(market, sale)
  if not audit.passes(market, sale, answer) { panic("a split failed its audit") }
  answer
}

fn propose(market: Market, sale: Sale) -> Split {
  purses = Purses(market, sale)
  var handfuls = purses.everything()
  purses.put_back_spares(edit handfuls)
  itemize(sale, purses, handfuls)
}
