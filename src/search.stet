// Chooses the order in which the judges are revealed.
import ./contest { Contest }
import ./exact_search
import ./lineup
import ./wide_search

// `work_budget` is how many marks the wide search may add up, and the default takes about a second,
// or two with many ties. It's a count and not a time, so that a slow machine finds the same order.
pub fn choose_order(contest: Contest, work_budget: Size = 300_000_000) -> List<Size> {
  if lineup.free_judges(contest.ballots).size <= exact_search.max_free_judges {
    return exact_search.best_order(contest)
  }

  wide_search.good_order(contest, work_budget / wide_search.work_per_order(contest))
}
