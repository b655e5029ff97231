// Splits a market basket among restricted vouchers, matching tokens and cash.

pub module

import ./itemize { itemize }
import ./market { Market, Refusal, Sale }
import ./purses { Purses }
import ./splits { Split }

// Says which pieces to hand over, what they pay for, and the cash that's still due.
pub fn split(market: Market, sale: Sale) -> Split fails Refusal {
  market.check_sale(sale)
  purses = Purses(market, sale)
  var handfuls = purses.everything()
  purses.put_back_spares(edit handfuls)
  itemize(sale, purses, handfuls)
}
