import random
import ./draws { draw_market, draw_sale, draw_saved }
import ./market { Sale }
import ./samples { saved_in }
import ./tender

test "the waste of handfuls is the forfeit, saved value and change of their split" (seed: u64) {
  var rng = random.new(seed)
  market = draw_market(edit rng)
  sale = Sale { ..draw_sale(edit rng, market), saved_kinds: draw_saved(edit rng, market) }
  split = tender.split(market, sale, effort: rng.below(2000))

  var handed = copy sale
  for at, each in split.tenders { handed.wallet[at].count = each.count }
  var purses = Purses(market, handed)
  purses.mark_saved(handed)
  expect waste_of(purses, purses.everything())
    == Waste { forfeited: split.forfeited(), saved: saved_in(sale, split), change: split.change() }
}
