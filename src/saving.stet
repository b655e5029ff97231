// The search for pieces that keep more of the saved kinds, once the purses have those marked.
import ./bisect { bisect_from }
import ./costs { Cost, Found, Waste }
import ./effort { OutOfEffort }
import ./purses { Handful, Purses }
import ./search { Search, improve }

// Of the handfuls that leave just as much cash due as the given ones and forfeit no more, finds
// those that hand over least of the saved kinds. It takes the given forfeit to be the least.
pub fn least_saved(purses: Purses, given: [Handful], effort: Size) -> Found {
  if Cost.saved.of(purses, given) == 0 { return Found { handfuls: copy given, settled: [:saved] } }
  unsaved = purses.all.map(purse => {
    everything = purse.everything()
    everything.total - purse.saved_in(everything)
  })

  var handfuls = copy given
  is_finished = improve(purses, edit handfuls, effort, (search, unpaid, waste) => {
    least_final_waste(edit search, unsaved, unpaid, waste)
  })

  if not is_finished { return bisect_saved(purses, handfuls, effort) }
  Found { handfuls, settled: [:saved, :handed] }
}

fn bisect_saved(purses: Purses, given: [Handful], effort: Size) -> Found {
  bisect_from(purses, given, fixed: [:cash, :forfeit], lowered: :saved, effort: effort)
}

// `unsaved` has what each purse holds apart from its saved pieces.
fn least_final_waste(edit search: Search, unsaved: [Int], unpaid: Int, waste: Waste) -> Waste
    fails OutOfEffort {
  // An earlier search has looked for a lower forfeit, so this one doesn't look again.
  to_forfeit = max(search.best_waste.forfeited - waste.forfeited, 0)
  var least = search.after_reaching(unpaid + to_forfeit, waste)
  least.forfeited += to_forfeit

  // This takes a flow, so it's left out for a branch that has lost already.
  if search.could_be_best(least) { least.saved += least_saved_to_come(edit search, unsaved) }
  least
}

// The later purses' saved pieces have to make up what all of their others can't.
fn least_saved_to_come(edit search: Search, unsaved: [Int]) -> Int fails OutOfEffort {
  var step = 0
  for purse in search.later_purses() { step = step.gcd(purse.saved_step) }
  if step == 0 { return 0 }
  short = search.short_with(unsaved.last_items(search.later_purses().size))
  max(short, 0).round_up(step)
}
