// Settles ties for the lead as the search goes through an order. It compares each level entry once,
// and counts each mark at most once. src/board.stet ranks the frames that are shown.
import ./contest { Contest, Mark, TieBreak }
import ./work { Work }

// The marks that an entry has had from the first `ballots_read` judges of the order.
data RunningTally {
  entry: Size,
  ballots_read: Size = 0,
  judges: Int = 0,
  counts: List<(Mark, Int)> = [],  // Each mark and how often it came, highest first.
}

// It serves one order. Only an entry that has been in a tie has a tally, which is brought up to
// date at its next one.
pub type SearchTieBreaker {
  tallies: List<RunningTally>,
  positions: List<Size?>,  // Where each entry's tally is.
  compared: Int,
}

pub fn SearchTieBreaker.new() -> SearchTieBreaker {
  SearchTieBreaker { tallies: [], positions: [], compared: 0 }
}

// All the work that it has done so far.
pub fn SearchTieBreaker.work_done(self) -> Work {
  (@compared + @tallies.sum(tally => tally.judges)) * work.per_tie_step
}

// Keeps just those of `tied` that the rule puts first. `judges` has to begin with those of any
// earlier call.
pub fn SearchTieBreaker.settle(edit self, contest: Contest, judges: [Size], edit tied: List<Size>) {
  @positions.grow_to(contest.entries.size, none)
  @compared += tied.size
  var best = @catch_up(contest, judges, tied[0]), kept = 1
  for at in 1..tied.size {
    rival = @catch_up(contest, judges, tied[at])
    edge = @tallies[rival].edge_over(@tallies[best], contest.tie_rule)
    if edge < 0 { continue }
    if edge > 0 { (best, kept) = (rival, 0) }
    tied[kept] = tied[at]
    kept += 1
  }

  tied.truncate(kept)
}

// Returns the position of the entry's tally, which then has the marks from all of `judges`.
fn SearchTieBreaker.catch_up(edit self, contest: Contest, judges: [Size], entry: Size) -> Size {
  position = @positions[entry] else @tallies.size
  if position == @tallies.size {
    @positions[entry] = position
    @tallies.push(RunningTally { entry })
  }

  edit tally = @tallies[position]
  for judge in judges[tally.ballots_read..] {
    mark = contest.ballots[judge].marks[entry]
    if mark > 0 { tally.add(mark) }
  }

  tally.ballots_read = judges.size
  position
}

fn RunningTally.add(edit self, mark: Mark) {
  @judges += 1
  at = @counts.find_where(it => it.0 <= mark) else @counts.size
  if @counts.get(at)?.0 == mark { @counts[at].1 += 1 } else { @counts.insert(at, (mark, 1)) }
}

// It's above 0 if the rule puts this entry ahead, and 0 if they share a place.
fn RunningTally.edge_over(self, other: RunningTally, rule: [TieBreak]) -> Int {
  for step in rule {
    edge = match step {
      :countback => if @counts == other.counts {
        0
      } else if @counts > other.counts {
        1
      } else {
        -1
      }
      :most_judges => @judges - other.judges
      :performed_first => other.entry - @entry
      :performed_last => @entry - other.entry
      :shared_place => 0
    }

    if edge != 0 { return edge }
  }

  0
}
