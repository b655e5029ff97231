// A second search, for the sales that those in search.stet and limit.stet give up on.
//
// They try a purse's totals one by one, which is too slow if there are thousands, or if the odd
// cents only fail to fit several purses later. This finds the least of a cost by bisection, asking
// each time whether any handfuls keep within bounds on every group of purses. It's hardly slowed by
// many pieces, but each purse triples its work, so it's no use for much more than a dozen.
import ./costs { Cost, Found }
import ./coverage { unlimited }
import ./effort { Effort, OutOfEffort }
import ./groups { Bounds, Supply, with_pieces }
import ./options { best_ranked }
import ./purses { Handful, Purses, totals }

// Goes on from the best that search.stet found. Without raising any of the `fixed` costs, it lowers
// one more, and then breaks the ties as that search does. The answer covers just as much as the
// given handfuls, and has no spare piece if they have none.
pub fn bisect_from(
  purses: Purses,
  given: [Handful],
  fixed: [Cost],
  lowered: Cost,
  effort: Size,
) -> Found {
  var costs: List<Cost> = [lowered, :handed]
  for at in 0..purses.all.size { costs.push(:kept(at)) }
  limits = fixed.map(cost => (cost, cost.of(purses, given)))
  var found = minimize(purses, given, limits, costs, effort)

  // If the search within a limit stopped early, these may cover more, which isn't what was asked.
  if Cost.cash.of(purses, found.handfuls) < Cost.cash.of(purses, given) {
    return Found { handfuls: copy given, settled: [] }
  }

  purses.put_back_spares(edit found.handfuls)
  if found.settled.has(:handed) {
    for at, purse in purses.all {
      found.handfuls[at] = best_ranked(purse, found.handfuls[at], effort)
    }
  }

  found
}

// Lowers each of `costs` in turn, without raising an earlier one or going over any of `limits`.
// The given handfuls have to keep within those, and are only traded for better. The answer may have
// spare pieces, unless `:handed` is settled.
pub fn minimize(
  purses: Purses,
  given: [Handful],
  limits: [(Cost, Int)],
  costs: [Cost],
  effort: Size,
) -> Found {
  var found = Found { handfuls: copy given, settled: [] }
  var search = Search(purses, Effort { left: effort }) catch _ { return found }
  var bounds = Bounds(search.supplies[0])
  for (cost, most) in limits { search.restrict(edit bounds, cost, most) }
  for cost in costs {
    least = search.lower(cost, bounds, edit found.handfuls) catch _ { break }
    search.restrict(edit bounds, cost, least)
    found.settled.push(cost)
  }

  found
}

// A purse's saved lots, or its others. Its position among the piles gives its bit in a group.
data Pile { purse: Size, is_saved: Bool }

// The lot at this position in this purse, and the bit of the pile that it's in.
data Turn { purse: Size, lot: Size, pile_bit: Int }

type Search {
  purses: read Purses,
  piles: List<Pile> = [],
  turns: List<Turn> = [],
  // What's left before each turn, and after the last.
  supplies: List<List<Supply>> = [[Supply {}]],
  prices: List<Int> = [],                 // That of all the goods that each group may buy.
  dead_ends: Set<(Int, Bounds)> = Set(),  // Each turn, with bounds that it's failed to meet.
  effort: Effort,
}

// What it costs to keep a group's supply for one turn. This is what limits the memory.
const supply_cost = 8

fn Search.new(purses: Purses, effort: Effort) -> Search fails OutOfEffort {
  var lots = List<(Size, Size)>()
  for at, purse in purses.all {
    for index in 0..purse.lots.size { lots.push((at, index)) }
  }

  // The lots with the fewest pieces go first, and coins are left to make up the rest. The turns
  // are listed from the last, so that the pile that's used up next always has the highest bit.
  lots.sort_by(((at, index)) => purses.all[at].lots[index].count)
  var search = Search { purses, effort }
  for (at, index) in reverse lots { search.add_earlier_turn(at, index) }
  search.turns.reverse()
  search.supplies.reverse()

  for group in 0..search.supplies[0].size {
    var amounts = List.filled(purses.all.size, 0)
    for at, pile in search.piles {
      if ((group >> at) & 1) == 1 { amounts[pile.purse] = unlimited }
    }

    search.prices.push(search.effort.covered(purses, amounts))
  }

  search
}

fn Search.add_earlier_turn(edit self, purse: Size, index: Size) fails OutOfEffort {
  lot = @purses.all[purse].lots[index]
  pile = Pile { purse, is_saved: lot.is_saved }
  @piles.push_unique(pile)
  @effort.spend(supply_cost << @piles.size)
  pile_bit = @group_where(it => it == pile)
  @supplies.push(with_pieces(@supplies[@turns.size], pile_bit, lot.value, lot.count))
  @turns.push(Turn { purse, lot: index, pile_bit })
}

fn Search.group_where(self, is_in: fn(Pile) -> Bool) -> Int {
  List.filled_by(@piles.size, at => if is_in(@piles[at]) { 1 << at } else { 0 }).sum()
}

// Adds just the bounds that keep this cost within `most`.
fn Search.restrict(self, edit bounds: Bounds, cost: Cost, most: Int) {
  all = @prices.size - 1
  match cost {
    // A group can't pay for more than its goods, so the other piles have to pay the rest.
    :cash => {
      target = @purses.coverage.covered(totals(@purses.everything())) - most
      for group, price in @prices { bounds.at_least(all - group, target - price) }
    }
    :forfeit => {
      with_change = @group_where(pile => @purses.all[pile.purse].rules.gives_change)
      for group, price in @prices {
        if (group & with_change) == 0 { bounds.at_most(group, price + most) }
      }
    }
    :saved => bounds.at_most(@group_where(pile => pile.is_saved), most)
    :handed => bounds.at_most(all, most)
    :kept(at) => {
      group = @group_where(pile => pile.purse == at)
      bounds.at_least(group, @supplies[0][group].total - most)
    }
  }
}

// Trades `best` for the handfuls within the bounds that cost least, and returns what they cost.
fn Search.lower(edit self, cost: Cost, bounds: Bounds, edit best: List<Handful>) -> Int
    fails OutOfEffort {
  var low = 0, high = cost.of(@purses, best)
  while low < high {
    middle = (low + high) / 2
    var tighter = copy bounds
    @restrict(edit tighter, cost, middle)
    if @find(0, tighter) is some(handfuls) {
      best = handfuls
      high = cost.of(@purses, best)
    } else {
      low = middle + 1
    }
  }

  high
}

// Handfuls from the lots of this turn and the later ones that keep within the bounds. Each level
// spends as much effort as it's deep, so the depth is at most the square root of twice the effort.
fn Search.find(edit self, at: Size, take given: Bounds) -> List<Handful>? fails OutOfEffort {
  @effort.spend(at)
  var bounds = given
  if not bounds.narrow(@supplies[at], edit @effort) or @dead_ends.has((at, bounds)) { return none }
  turn = @turns.get(at) else return @purses.all.map(purse => purse.nothing())

  lot = @purses.all[turn.purse].lots[turn.lot]
  group_count = @supplies[at + 1].size
  rest = @supplies[at + 1][turn.pile_bit % group_count].total
  fewest = max(bounds.low(turn.pile_bit) - rest, 0).ceil_div(lot.value)
  for count in reverse fewest..=min(lot.count, bounds.high(turn.pile_bit) / lot.value) {
    amount = count * lot.value
    var handfuls =
      @find(at + 1, bounds.after_taking(turn.pile_bit, amount, group_count)) else continue
    handfuls[turn.purse].counts[turn.lot] = count
    handfuls[turn.purse].total += amount
    return handfuls
  }

  @dead_ends.add((at, bounds))
  none
}
