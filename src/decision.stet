// Decides when a lead can no longer be overturned.
import ./contest { Mark }

// `within_reach` is the most that can still be awarded to the entry.
pub data Prospect { points: Int, within_reach: Int } where within_reach >= 0

// `ballots_left` counts those whose mark for this entry the audience hasn't heard. It's assumed
// that any of them could give the top mark.
pub fn prospect(points: Int, ballots_left: Size, top_mark: Mark) -> Prospect {
  Prospect { points, within_reach: ballots_left * top_mark }
}

// Drawing level counts, since the tie rule could then go either way.
pub fn Prospect.can_catch(self, leader: Prospect) -> Bool {
  leader.points - @points <= @within_reach
}

pub spec fn is_out_of_reach(prospects: [Prospect], leader: Int) -> Bool {
  0 <= leader < prospects.size and every rival, it in prospects {
    rival == leader or prospects[leader].points > it.points + it.within_reach
  }
}

// Returns the entry whose margin over each rival exceeds all that the rival can still get.
pub fn uncatchable(prospects: [Prospect]) -> Size? {
  claim if result is some(winner) { is_out_of_reach(prospects, winner) }
  claim if result is none {
    every entry in 0..prospects.size { not is_out_of_reach(prospects, entry) }
  }

  leader = try prospects.find_max_by(it => it.points)
  for rival, it in prospects {
    if rival != leader and it.can_catch(prospects[leader]) { return none }
  }

  leader
}

test "a margin has to exceed what's left, and not just equal it" {
  expect uncatchable([prospect(10, 2, 12), prospect(34, 2, 12)]) is none
  expect uncatchable([prospect(10, 2, 12), prospect(35, 2, 12)]) == 1
}

test "the third entry keeps it open when the second has had its last mark" {
  expect uncatchable([prospect(30, 0, 12), prospect(29, 0, 12), prospect(20, 1, 12)]) is none
  expect uncatchable([prospect(30, 0, 12), prospect(29, 0, 12), prospect(17, 1, 12)]) == 0
}

test "level points decide nothing" {
  expect uncatchable([prospect(5, 0, 12), prospect(5, 0, 12)]) is none
}
