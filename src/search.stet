// Of the handfuls that cover just as much as some given ones do, finds those that waste least.
//
// That's as hard as subset sum, so it's a branch and bound with a limit on its work. It starts from
// the given handfuls and only trades them for better, so stopping early never costs cash. If it
// does stop early, the search in bisect.stet goes on from its best.
import ./bisect { Found, minimize }
import ./costs { Cost, Waste, waste_of }
import ./coverage { unlimited }
import ./effort { Effort, OutOfEffort }
import ./options { best_ranked, options_for }
import ./purses { Handful, Purses, totals }

// A handful from each purse, and whether the search got far enough to know that none is better.
pub data Choice { handfuls: List<Handful>, is_least_waste: Bool, is_least_saved: Bool = true }

// `taken` has the total that's being tried for each of the first purses.
type Search {
  purses: read Purses,
  full: List<Int>,
  unsaved: List<Int>,  // What each purse holds apart from its saved pieces.
  is_saving: Bool,
  target: Int,
  can_get_change: Bool,  // False if every cent of the kinds that give change has to be spent.
  effort: Effort,
  options: List<List<Handful>>,
  saved_in_options: List<List<Int>>,
  taken: List<Int> = [],
  best: List<Int>,
  best_waste: Waste,
}

pub fn choose(purses: Purses, given: [Handful], effort: Size) -> Choice {
  (handfuls, is_finished) = find_best(purses, given, effort, is_saving: false)
  Choice { handfuls, is_least_waste: is_finished or wastes_nothing(purses, handfuls) }
}

// Trades a choice for one that hands over less of the stacks that are now marked as saved. It takes
// the choice's forfeit to be the least, so it's no surer of anything than the choice was.
pub fn keep_saved(purses: Purses, choice: Choice, effort: Size) -> Choice {
  (handfuls, is_finished) = find_best(purses, choice.handfuls, effort, is_saving: true)
  is_least_forfeit = choice.is_least_waste or Cost.forfeit.of(purses, choice.handfuls) == 0
  Choice {
    handfuls,
    is_least_waste: choice.is_least_waste or wastes_nothing(purses, handfuls),
    is_least_saved: is_least_forfeit and is_finished,
  }
}

// The best handfuls that were found, and whether their waste, or their saved value, is settled.
fn find_best(
  purses: Purses,
  given: [Handful],
  effort: Size,
  is_saving: Bool,
) -> (List<Handful>, Bool) {
  var start = copy given
  purses.put_back_spares(edit start)
  var search = Search(purses, start, effort, is_saving) catch _ {
    return bisect_from(purses, start, effort, is_saving)
  }

  var is_finished = true
  search.visit(0, Waste {}) catch _ { is_finished = false }

  // A search that stopped early may have left a spare piece in its best choice.
  var handfuls = search.best_handfuls()
  purses.put_back_spares(edit handfuls)
  if is_finished { (handfuls, true) } else { bisect_from(purses, handfuls, effort, is_saving) }
}

fn bisect_from(
  purses: Purses,
  given: [Handful],
  effort: Size,
  is_saving: Bool,
) -> (List<Handful>, Bool) {
  fixed: List<Cost> = if is_saving { [:cash, :forfeit] } else { [:cash] }
  var costs: List<Cost> = [if is_saving { :saved } else { :forfeit }, :handed]
  for at in 0..purses.all.size { costs.push(:kept(at)) }
  limits = fixed.map(cost => (cost, cost.of(purses, given)))
  Found { handfuls: found, settled } = minimize(purses, given, limits, costs, effort)

  // If the search within a limit stopped early, these may cover more, which isn't what was asked.
  if Cost.cash.of(purses, found) < Cost.cash.of(purses, given) { return (copy given, false) }
  var handfuls = found
  purses.put_back_spares(edit handfuls)
  if settled.has(:handed) {
    for at, purse in purses.all { handfuls[at] = best_ranked(purse, handfuls[at], effort) }
  }

  (handfuls, settled.has(if is_saving { :saved } else { :handed }))
}

fn wastes_nothing(purses: Purses, handfuls: [Handful]) -> Bool {
  purses.spending(handfuls) == totals(handfuls)
}

// Listing every purse's options comes out of the same effort, and may use it all up.
fn Search.new(purses: Purses, start: [Handful], most_effort: Size, is_saving: Bool) -> Search
    fails OutOfEffort {
  var effort = Effort { left: most_effort }
  var options = List<List<Handful>>(), saved_in_options = List<List<Int>>()
  for at, purse in purses.all {
    options.push(options_for(purses, at, edit effort))
    saved_in_options.push(options[at].map(handful => purse.saved_in(handful)))
  }

  everything = purses.everything()
  full = totals(everything)
  Search {
    purses,
    full,
    unsaved: List.filled_by(full.size, at => full[at] - purses.all[at].saved_in(everything[at])),
    is_saving,
    target: purses.coverage.covered(totals(start)),
    can_get_change: waste_of(purses, everything).change > 0,
    effort,
    options,
    saved_in_options,
    best: totals(start),
    best_waste: waste_of(purses, start),
  }
}

fn Search.covered(edit self, amounts: [Int]) -> Int fails OutOfEffort {
  @effort.covered(@purses, amounts)
}

// Tries each way to go on from `taken`, which covers `covered` and has wasted `waste`. Each level
// spends more effort than there are purses, so the depth is at most the effort's square root.
fn Search.visit(edit self, covered: Int, waste: Waste) fails OutOfEffort {
  @effort.spend(@full.size)
  if covered > @target { return }
  var least = @least_final_waste(covered, waste)
  if @is_saving and @could_be_best(least) { least.saved += @least_saved_to_come() }
  if not @could_be_best(least) { return }
  at = @taken.size
  if at == @full.size {
    @best = @taken
    @best_waste = waste
    return
  }

  // Below `needed`, all of the later purses can't make up the rest. Above `room`, it's all excess.
  needed = @target - @covered(@taken + [0] + @full[at + 1..])
  room = @covered(@taken + [Int(unlimited)] + List.filled(@full.size - at - 1, 0)) - covered
  first = @options[at].partition_point(handful => handful.total < needed)
  over = @options[at].partition_point(handful => handful.total <= room)

  // The totals that fit come first, so that a search that stops early has tried the likeliest.
  // From a purse with saved pieces, those are the ones that hand over least of them.
  if @purses.all[at].saved_step > 0 {
    fitting = List.filled_by(max(over - first, 0), back => over - 1 - back)
    for index in fitting.sorted_by(index => @saved_in_options[at][index]) {
      @try_option(index, covered, room, waste)
    }
  } else {
    for index in reverse first..over { @try_option(index, covered, room, waste) }
  }

  // Of the rest, a larger total can only be better if it takes more change to keep a saved piece.
  for index in over..@options[at].size {
    @try_option(index, covered, room, waste)
    if not @purses.all[at].rules.gives_change or @saved_in_options[at][index] == 0 { break }
  }
}

fn Search.try_option(edit self, index: Size, covered: Int, room: Int, waste: Waste)
    fails OutOfEffort {
  at = @taken.size
  total = @options[at][index].total
  spent = min(total, room)
  var next_waste = waste.plus(@purses.all[at].rules.gives_change, total - spent)
  next_waste.saved += @saved_in_options[at][index]
  @taken.push(total)
  @visit(covered + spent, next_waste)
  _ = @taken.pop()
}

// The later purses only make multiples of their common step, so whole dollars have to overshoot
// odd cents. At best that comes back as change.
fn Search.least_final_waste(self, covered: Int, waste: Waste) -> Waste {
  if @taken.size == @full.size { return waste }
  var step = 0
  for purse in @purses.all[@taken.size..] { step = step.gcd(purse.step) }

  // An earlier search has looked for a lower forfeit, so saving doesn't look again.
  to_forfeit = if @is_saving { max(@best_waste.forfeited - waste.forfeited, 0) } else { 0 }
  left = @target - covered + to_forfeit
  waste.plus(false, to_forfeit).plus(@can_get_change, left.round_up(step) - left)
}

// The later purses' saved pieces have to make up what all of their others can't.
fn Search.least_saved_to_come(edit self) -> Int fails OutOfEffort {
  var step = 0
  for purse in @purses.all[@taken.size..] { step = step.gcd(purse.saved_step) }
  if step == 0 { return 0 }
  short = @target - @covered(@taken + @unsaved[@taken.size..])
  max(short, 0).round_up(step)
}

// A tie goes to whichever takes more from earlier purses.
fn Search.could_be_best(self, waste: Waste) -> Bool {
  waste < @best_waste or (waste == @best_waste and @taken[..] >= @best[..@taken.size])
}

fn Search.best_handfuls(self) -> List<Handful> {
  List.filled_by(@best.size, at => {
    @options[at].first_where(handful => handful.total == @best[at])
      else panic("a total without a spare piece is among the options")
  })
}
