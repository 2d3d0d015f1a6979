// Chooses the order in which the judges are revealed.
import ./contest { Contest }
import ./exact_search
import ./lineup
import ./wide_search
import ./work { Work }

// `work_budget` limits the wide search, and the default takes about a second, or two with many
// ties.
pub fn choose_order(contest: Contest, work_budget: Work = 300_000_000) -> List<Size> {
  if lineup.free_judges(contest.ballots).size <= exact_search.max_free_judges {
    return exact_search.best_order(contest)
  }

  wide_search.good_order(contest, work_budget)
}
