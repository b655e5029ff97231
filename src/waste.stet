// The search for the least forfeit, and then the least change. It's made as if nothing were saved.
import ./bisect { bisect_from }
import ./costs { Found }
import ./purses { Handful, Purses }
import ./search { improve }

// Of the handfuls that leave just as much cash due as the given ones, finds those that waste least.
pub fn least_waste(purses: Purses, given: [Handful], effort: Size) -> Found {
  var handfuls = copy given
  is_finished = improve(purses, edit handfuls, effort, (search, unpaid, waste) => {
    search.after_reaching(unpaid, waste)
  })

  if not is_finished { return bisect_waste(purses, handfuls, effort) }
  Found { handfuls, settled: [:forfeit, :handed] }
}

fn bisect_waste(purses: Purses, given: [Handful], effort: Size) -> Found {
  bisect_from(purses, given, fixed: [:cash], lowered: :forfeit, effort: effort)
}
