import random
import ./purses { Lot, Rules }
import ./tender

// The model's pieces are too alike for a few small ones to beat a mix of larger ones.
test "a purse's handfuls make every total that it can, with the least saved and the fewest pieces" {
  set_time_limit(120s)
  may_save = each(false, true)
  var rng = random.new(1)
  for _ in 0..2000 {
    lots = List.filled_by(1 + rng.below(4), position => {
      is_saved = may_save and rng.below(2) == 0
      Lot { positions: [position], value: 1 + rng.below(30), count: 1 + rng.below(6), is_saved }
    })

    var mixes: List<(Int, Int, Int)> = [(0, 0, 0)]
    for it in lots {
      saved_each = if it.is_saved { Int(it.value) } else { 0 }
      mixes = mixes.flat_map(((total, saved, pieces)) => {
        List.filled_by(it.count + 1, count => {
          (total + count * it.value, saved + count * saved_each, pieces + count)
        })
      })
    }

    mixes.sort()
    mixes.dedup_by(mix => mix.0)

    rules = Rules { buys: [], gives_change: false }
    purse = Purse { rules, lots: lots.sorted_by(it => -it.value), step: 1 }
    var effort = Effort { left: tender.default_effort }
    handfuls = handfuls_from(purse, unlimited, edit effort)
    expect handfuls.map(handful => (handful.total, purse.saved_in(handful), handful.counts.sum()))
      == mixes
  }
}
