// The branch and bound that waste.stet and saving.stet share. Of the handfuls that cover just as
// much as some given ones do, it finds those with the least Waste, by trying each purse's totals.
//
// That's as hard as subset sum, so it has a limit on its work. It starts from the given handfuls
// and only trades them for better, so stopping early never costs cash.
import ./costs { Waste, waste_of }
import ./coverage { unlimited }
import ./effort { Effort, OutOfEffort }
import ./options { options_for }
import ./purses { Handful, Purse, Purses, totals }

// `taken` has the total that's being tried for each of the first purses.
pub type Search {
  purses: read Purses,
  full: List<Int>,
  later_steps: List<Int>,  // The common step of each purse and all those after it.
  target: Int,
  can_get_change: Bool,  // False if every cent of the kinds that give change has to be spent.
  effort: Effort,
  options: List<List<Handful>>,
  saved_in_options: List<List<Int>>,
  taken: List<Int> = [],
  best: List<Int>,
  pub readonly best_waste: Waste,
}

// Trades the handfuls for the best that it finds, which have no spare piece. Returns false if it
// stopped early.
//
// `least_final_waste` is told what the later purses still have to cover, and what the earlier ones
// have wasted. A branch is dropped unless its answer could be the best.
pub fn improve(
  purses: Purses,
  edit handfuls: List<Handful>,
  effort: Size,
  least_final_waste: fn(edit Search, Int, Waste) -> Waste fails OutOfEffort,
) -> Bool {
  purses.put_back_spares(edit handfuls)
  var search = Search(purses, handfuls, effort) catch _ { return false }
  var is_finished = true
  search.visit(0, Waste {}, least_final_waste) catch _ { is_finished = false }

  // A search that stopped early may have left a spare piece in its best choice.
  handfuls = search.best_handfuls()
  purses.put_back_spares(edit handfuls)
  is_finished
}

// Listing every purse's options comes out of the same effort, and may use it all up.
fn Search.new(purses: Purses, start: [Handful], most_effort: Size) -> Search fails OutOfEffort {
  var effort = Effort { left: most_effort }
  var options = List<List<Handful>>(), saved_in_options = List<List<Int>>()
  for at, purse in purses.all {
    options.push(options_for(purses, at, edit effort))
    saved_in_options.push(options[at].map(handful => purse.saved_in(handful)))
  }

  var later_steps = purses.all.map(purse => purse.step)
  for at in reverse 1..later_steps.size {
    later_steps[at - 1] = later_steps[at - 1].gcd(later_steps[at])
  }

  everything = purses.everything()
  Search {
    purses,
    full: totals(everything),
    later_steps,
    target: purses.coverage.covered(totals(start)),
    can_get_change: waste_of(purses, everything).change > 0,
    effort,
    options,
    saved_in_options,
    best: totals(start),
    best_waste: waste_of(purses, start),
  }
}

// Tries each way to go on from `taken`, which covers `covered` and has wasted `waste`. Each level
// spends more effort than there are purses, so the depth is at most the effort's square root.
fn Search.visit(
  edit self,
  covered: Int,
  waste: Waste,
  least_final_waste: fn(edit Search, Int, Waste) -> Waste fails OutOfEffort,
) fails OutOfEffort {
  @effort.spend(@full.size)
  if covered > @target { return }
  at = @taken.size
  if at == @full.size {
    if @could_be_best(waste) {
      @best = @taken
      @best_waste = waste
    }

    return
  }

  least = least_final_waste(edit self, @target - covered, waste)
  if not @could_be_best(least) { return }

  // Below `needed`, all of the later purses can't make up the rest. Above `payable`, it's excess.
  needed = @target - @effort.covered(@purses, @taken + [0] + @full[at + 1..])
  alone = @taken + [Int(unlimited)] + List.filled(@full.size - at - 1, 0)
  payable = @effort.covered(@purses, alone) - covered
  for index in @worth_trying(needed, payable) {
    total = @options[at][index].total
    spent = min(total, payable)
    var next_waste = waste.plus(@purses.all[at].rules.gives_change, total - spent)
    next_waste.saved += @saved_in_options[at][index]
    @taken.push(total)
    @visit(covered + spent, next_waste, least_final_waste)
    _ = @taken.pop()
  }
}

// The positions of the next purse's options that could be part of the best, in the order to try.
fn Search.worth_trying(self, needed: Int, payable: Int) -> List<Int> {
  at = @taken.size
  saved = @saved_in_options[at]
  first = @options[at].partition_point(handful => handful.total < needed)
  over = @options[at].partition_point(handful => handful.total <= payable)

  // The totals that fit come first, so that a search that stops early has tried the likeliest.
  // From a purse with saved pieces, those are the ones that hand over least of them.
  var indexes = List.filled_by(max(over - first, 0), back => over - 1 - back)
  if @purses.all[at].saved_step > 0 { indexes.sort_by(index => saved[index]) }

  // Of the rest, a larger total can only be better if it takes more change to keep a saved piece.
  for index in over..@options[at].size {
    indexes.push(index)
    if not @purses.all[at].rules.gives_change or saved[index] == 0 { break }
  }

  indexes
}

// Those that no total has been taken from yet.
pub fn Search.later_purses(self) -> [Purse] { @purses.all[@taken.size..] }

// How far the totals that are taken fall short of the target, with these from the later purses.
pub fn Search.short_with(edit self, later: [Int]) -> Int fails OutOfEffort {
  @target - @effort.covered(@purses, @taken + later)
}

// The least that the waste can be once the later purses have come to `amount`. They only make
// multiples of their common step, so whole dollars have to overshoot odd cents. At best that comes
// back as change.
pub fn Search.after_reaching(self, amount: Int, waste: Waste) -> Waste {
  waste.plus(@can_get_change, amount.round_up(@later_steps[@taken.size]) - amount)
}

// A tie goes to whichever takes more from earlier purses.
pub fn Search.could_be_best(self, waste: Waste) -> Bool {
  waste < @best_waste or (waste == @best_waste and @taken[..] >= @best[..@taken.size])
}

fn Search.best_handfuls(self) -> List<Handful> {
  List.filled_by(@best.size, at => {
    @options[at].first_where(handful => handful.total == @best[at])
      else panic("a total without a spare piece is among the options")
  })
}
