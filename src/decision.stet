// Decides when the winner is certain.
import ./contest { Contest, Mark }

// An entry's points so far, and the least and the most that it can end with.
pub data Prospect { points: Int, at_worst: Int, at_best: Int } where points <= at_worst <= at_best

// An entry's prospect when `ballots_left` haven't been begun, and it has had its mark from the
// rest.
pub fn prospect(contest: Contest, points: Int, ballots_left: Size) -> Prospect {
  Prospect {
    points,
    at_worst: points + ballots_left * contest.bottom_mark(),
    at_best: points + ballots_left * contest.top_mark(),
  }
}

// Adds a mark that's from `lowest` to `highest`, and is still to come from the judge on stage.
pub fn Prospect.awaiting(self, lowest: Mark, highest: Mark) -> Prospect {
  Prospect { points: @points, at_worst: @at_worst + lowest, at_best: @at_best + highest }
}

// Drawing level counts, since the tie rule could then go either way.
pub fn Prospect.can_catch(self, other: Prospect) -> Bool { @at_best >= other.at_worst }

pub spec fn is_out_of_reach(prospects: [Prospect], entry: Int) -> Bool {
  0 <= entry < prospects.size
    and every rival, it in prospects { rival == entry or prospects[entry].at_worst > it.at_best }
}

// Returns the entry that's bound to end with more than any rival can. It may be behind for now.
pub fn uncatchable(prospects: [Prospect]) -> Size? {
  claim if result is some(winner) { is_out_of_reach(prospects, winner) }
  claim if result is none {
    every entry in 0..prospects.size { not is_out_of_reach(prospects, entry) }
  }

  favorite = try prospects.find_max_by(it => it.at_worst)
  for rival, it in prospects {
    if rival != favorite and it.can_catch(prospects[favorite]) { return none }
  }

  favorite
}
