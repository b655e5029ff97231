// Finds handfuls that cover as much as they can without forfeiting more than a limit.
//
// A flow can't settle that, so it's a branch and bound with a limit on its work. It only ever holds
// handfuls that keep within the limit, so stopping early can cost cash, but never breaks the limit.
// If it does stop early, the search in bisect.stet goes on from its best.
//
// Only the no-change purses are searched. The others forfeit nothing and are spent last, so they're
// taken whole, and it's left to waste.stet to put back what's spare.
import ./bisect { minimize }
import ./costs { Found }
import ./coverage { unlimited }
import ./effort { Effort, OutOfEffort }
import ./money { Cents }
import ./options { options_for }
import ./purses { Handful, Purse, Purses, totals }

// Where the handfuls that have been taken so far leave things.
data Standing {
  covered: Int = 0,
  allowance: Int,  // What may still be forfeited.
  reach: Int,      // What would be covered with the whole of every later purse.
}

// How much the kinds that give change add to what's covered. They add the most with no other
// pieces, and the least with all of them.
data ChangeKinds { add_most: Int, add_least: Int }

// `taken` has the position among its options of the handful that's being tried from each purse.
type Search {
  purses: read Purses,
  full: List<Int>,
  no_change_count: Size,
  change_kinds: ChangeKinds,
  effort: Effort,
  options: List<List<Handful>> = [],
  taken: List<Size> = [],
  best: List<Handful>,
  best_covered: Int,
}

pub fn cover_within(purses: Purses, limit: Cents, effort: Size) -> Found {
  full = totals(purses.everything())
  reach = purses.coverage.covered(full)
  no_change_count = purses.all.count(purse => not purse.rules.gives_change)
  only_change = List.filled(no_change_count, 0) + full[no_change_count..]
  only_no_change = full[..no_change_count] + List.filled(full.size - no_change_count, 0)
  start = first_fit(purses, limit)
  var search = Search {
    purses,
    full,
    no_change_count,
    change_kinds: ChangeKinds {
      add_most: purses.coverage.covered(only_change),
      add_least: reach - purses.coverage.covered(only_no_change),
    },
    effort: Effort { left: effort },
    best_covered: purses.coverage.covered(totals(start)),
    best: start,
  }

  search.visit(Standing { allowance: limit, reach }) catch _ {
    return minimize(purses, search.best, [(:forfeit, Int(limit))], [:cash], effort)
  }

  Found { handfuls: search.best, settled: [:cash] }
}

// A fair answer that takes no effort. Each no-change purse in turn gives all that it can.
fn first_fit(purses: Purses, limit: Cents) -> List<Handful> {
  var handfuls = purses.everything()
  var amounts = List.filled(handfuls.size, 0), covered = 0, allowance: Int = limit
  for at, purse in purses.all {
    if purse.rules.gives_change { continue }
    amounts[at] = unlimited
    payable = purses.coverage.covered(amounts) - covered
    handfuls[at] = largest_first(purse, payable, allowance)
    amounts[at] = handfuls[at].total
    covered += min(amounts[at], payable)
    allowance -= max(amounts[at] - payable, 0)
  }

  handfuls
}

// Takes pieces until they come to `payable`, and passes over any that would forfeit too much.
fn largest_first(purse: Purse, payable: Int, allowance: Int) -> Handful {
  var handful = purse.nothing()
  for at, lot in purse.lots {
    left = payable - handful.total
    if left <= 0 { break }
    count = min(lot.count, min(left.ceil_div(lot.value), (left + allowance) / lot.value))
    handful.counts[at] = count
    handful.total += count * lot.value
  }

  handful
}

// Tries each way to go on from `taken`. Each level spends more effort than there are purses, so the
// depth is at most the effort's square root.
fn Search.visit(edit self, standing: Standing) fails OutOfEffort {
  if standing.reach <= @best_covered { return }
  at = @taken.size
  if at == @no_change_count {
    for purse, index in @taken { @best[purse] = @options[purse][index] }
    @best_covered = standing.reach
    return
  }

  if @least_forfeit_to_win(standing) > standing.allowance { return }
  if at == @options.size { @options.push(options_for(@purses, at, edit @effort)) }
  earlier = List.filled_by(at, purse => @options[purse][@taken[purse]].total)
  without = @effort.covered(@purses, earlier + [0] + @full[at + 1..])
  alone = earlier + [Int(unlimited)] + List.filled(@full.size - at - 1, 0)
  payable = @effort.covered(@purses, alone) - standing.covered

  // Of the totals above `payable`, only the first can help, since the rest just forfeit more.
  over = @options[at].partition_point(handful => handful.total <= payable)
  for index in reverse 0..min(over + 1, @options[at].size) {
    total = @options[at][index].total
    spent = min(total, payable)
    next = Standing {
      covered: standing.covered + spent,
      allowance: standing.allowance - (total - spent),
      reach: min(standing.reach, without + total),
    }

    if next.reach <= @best_covered { break }
    if next.allowance < 0 { continue }
    @effort.spend(@full.size)
    @taken.push(index)
    @visit(next)
    _ = @taken.pop()
  }
}

// The later no-change purses only make multiples of their common step. So with whole dollars, the
// next total that would beat the best may well be more than they can spend.
fn Search.least_forfeit_to_win(self, standing: Standing) -> Int {
  var step = 0
  for purse in @purses.all[@taken.size..@no_change_count] { step = step.gcd(purse.step) }
  needed = @best_covered + 1 - standing.covered - @change_kinds.add_most
  payable = standing.reach - standing.covered - @change_kinds.add_least
  max(needed, 0).round_up(step) - payable
}
