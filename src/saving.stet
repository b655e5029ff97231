// The search for pieces that keep more of the saved kinds, once the purses have those marked.
import ./bisect { bisect_from }
import ./costs { Cost, Found, Waste }
import ./effort { OutOfEffort }
import ./purses { Handful, Purses }
import ./search { Search, improve }
import ./waste { Choice, wastes_nothing }

// It takes the choice's forfeit to be the least, so it's no surer of anything than the choice was.
pub fn keep_saved(purses: Purses, choice: Choice, effort: Size) -> Choice {
  Found { handfuls, settled } = least_saved(purses, choice.handfuls, effort)
  is_least_forfeit = choice.is_least_waste or Cost.forfeit.of(purses, choice.handfuls) == 0
  Choice {
    handfuls,
    is_least_waste: choice.is_least_waste or wastes_nothing(purses, handfuls),
    is_least_saved: is_least_forfeit and settled.has(:saved),
  }
}

// Of the handfuls that leave just as much cash due as the given ones and forfeit no more, finds
// those that hand over least of the saved kinds. It takes the given forfeit to be the least.
pub fn least_saved(purses: Purses, given: [Handful], effort: Size) -> Found {
  unsaved = purses.all.map(purse => {
    everything = purse.everything()
    everything.total - purse.saved_in(everything)
  })

  var handfuls = copy given
  is_finished = improve(purses, edit handfuls, effort, (search, unpaid, waste) => {
    least_final_waste(edit search, unsaved, unpaid, waste)
  })

  if not is_finished { return bisect_saved(purses, handfuls, effort) }
  Found { handfuls, settled: [:saved, :handed] }
}

fn bisect_saved(purses: Purses, given: [Handful], effort: Size) -> Found {
  bisect_from(purses, given, fixed: [:cash, :forfeit], lowered: :saved, effort: effort)
}

// `unsaved` has what each purse holds apart from its saved pieces.
fn least_final_waste(edit search: Search, unsaved: [Int], unpaid: Int, waste: Waste) -> Waste
    fails OutOfEffort {
  // An earlier search has looked for a lower forfeit, so this one doesn't look again.
  to_forfeit = max(search.best_waste.forfeited - waste.forfeited, 0)
  var least = search.after_reaching(unpaid + to_forfeit, waste)
  least.forfeited += to_forfeit

  // This takes a flow, so it's left out for a branch that has lost already.
  if search.could_be_best(least) { least.saved += least_saved_to_come(edit search, unsaved) }
  least
}

// The later purses' saved pieces have to make up what all of their others can't.
fn least_saved_to_come(edit search: Search, unsaved: [Int]) -> Int fails OutOfEffort {
  var step = 0
  for purse in search.later_purses() { step = step.gcd(purse.saved_step) }
  if step == 0 { return 0 }
  short = search.short_with(unsaved.last_items(search.later_purses().size))
  max(short, 0).round_up(step)
}
