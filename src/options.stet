// Lists the handfuls that a search may try from a purse: the best one for each total that it makes.
import ./coverage { unlimited }
import ./effort { Effort, OutOfEffort, overhead }
import ./purses { Handful, Purse, Purses }

// The handfuls that are worth trying from the purse at this position, smallest total first.
pub fn options_for(purses: Purses, at: Size, edit effort: Effort) -> List<Handful> {
  var alone = List.filled(purses.all.size, 0)
  alone[at] = unlimited
  enough = effort.covered(purses, alone)
  handfuls_from(purses.all[at], enough, edit effort)
}

// Bisection settles a purse's total, and not which pieces make it. That's only the last tie-break,
// and a card's cents would use up any effort, so it gets little.
pub fn best_ranked(purse: Purse, handful: Handful, effort: Size) -> Handful {
  var share = Effort { left: effort / 16 }
  options = handfuls_from(purse, handful.total, edit share) catch _ { return handful }
  options.first_where(option => option.total == handful.total)
    else panic("the purse makes that total")
}

// For each total that the purse can make, the handful with the best rank, smallest total first.
// No piece is added to a handful that has already reached `enough`.
fn handfuls_from(purse: Purse, enough: Int, edit effort: Effort) -> List<Handful> {
  var by_total = Map<Int, Handful>()
  by_total[0] = purse.nothing()

  // The saved lots go last, or each total would be made again for every piece that it can keep.
  for at in List.filled_by(purse.lots.size, at => at).sorted_by(at => purse.lots[at].is_saved) {
    lot = purse.lots[at]
    effort.spend(by_total.size * (overhead + purse.lots.size))

    // The largest bases go first. So a total that's already known was reached with more of this
    // lot to spare, and has been built on. Going on from it would only repeat that work.
    for base in by_total.values().sorted_by(handful => -handful.total) {
      var handful = copy base
      while handful.counts[at] < lot.count and handful.total < enough {
        effort.spend(overhead + purse.lots.size)
        handful.counts[at] += 1
        handful.total += lot.value
        if by_total.get(handful.total) is some(known)
            and rank(purse, known) <= rank(purse, handful) {
          break
        }

        by_total[handful.total] = handful
      }
    }
  }

  by_total.values().sorted_by(handful => handful.total)
}

// Of two handfuls with the same total, the one with the lower of these is better.
fn rank(purse: Purse, handful: Handful) -> (Int, Int) {
  (purse.saved_in(handful), handful.counts.sum())
}
