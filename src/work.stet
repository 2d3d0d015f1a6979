// What the search's steps cost. Its budget is a count and not a time, so that a slow machine finds
// the same order.
import ./contest { Contest }

// One unit is the work of adding a mark to an entry's points.
pub type Work = Size

const per_turn: Work = 30  // This is apart from adding up the turn's marks.

// To compare a level entry with another, or to count one of its marks.
pub const per_tie_step: Work = 3

// To measure an order of the judges, apart from its ties.
pub fn per_order(contest: Contest) -> Work {
  contest.ballots.size * (contest.entries.size + per_turn)
}
