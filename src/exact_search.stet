// Finds the best of all the orders of judges. The board after some ballots doesn't depend on their
// order, so it's enough to keep the best way of opening the show with each set of judges.
import ./contest { Contest }
import ./lineup
import ./suspense { Standing, Suspense, Totals }
import ./search_ties { SearchTieBreaker }

// Time and memory double with each judge whose slot is free.
pub const max_free_judges = 16

data Opening { order: List<Size>, totals: Totals, standing: Standing, suspense: Suspense }

// The key has a bit for each free judge that's in the opening.
type Openings = Map<Int, Opening>

pub fn best_order(contest: Contest) -> List<Size> {
  require lineup.free_judges(contest.ballots).size <= max_free_judges

  free = lineup.free_judges(contest.ballots)
  totals = Totals(contest)
  var tie_breaker = SearchTieBreaker()
  standing = suspense.standing(contest, [], totals, edit tie_breaker)
  var openings = Openings()
  openings[0] = Opening { order: [], totals, standing, suspense: Suspense {} }
  for holder in lineup.slot_holders(contest.ballots) {
    var longer = Openings()
    for used, opening in openings {
      if holder is some(judge) {
        offer(edit longer, used, contest, opening, judge)
        continue
      }

      for index, judge in free {
        bit = 1 << index
        if (used & bit) == 0 { offer(edit longer, used | bit, contest, opening, judge) }
      }
    }

    openings = longer
  }

  whole = openings.get((1 << free.size) - 1) else panic("every free judge has had a slot")
  whole.order
}

// Keeps `opening` followed by `judge`, if that's the best order of those judges so far.
fn offer(edit openings: Openings, key: Int, contest: Contest, opening: Opening, judge: Size) {
  if edit openings.get(key) is some(best) {
    turn = suspense.of_turn(contest, best.totals, opening.standing, judge, best.standing)
    offered = opening.suspense.plus(turn)
    if offered.beats(best.suspense) {
      best.order = opening.order + [judge]
      best.suspense = offered
    }

    return
  }

  order = opening.order + [judge]
  var totals = copy opening.totals, tie_breaker = SearchTieBreaker()
  totals.add(contest, judge)
  standing = suspense.standing(contest, order, totals, edit tie_breaker)
  turn = suspense.of_turn(contest, totals, opening.standing, judge, standing)
  openings[key] = Opening { order, totals, standing, suspense: opening.suspense.plus(turn) }
}
