// Decides when the winner is certain.
import ./contest { Ballot, Contest, Mark }
import ./rules { least_above, least_from, most_from }

// An entry's points so far, and the least and the most that it can end with.
pub data Prospect { points: Int, at_worst: Int, at_best: Int } where points <= at_worst <= at_best

// The least and the most that some ballots can give an entry.
data Reach { least: Int = 0, most: Int = 0 }

// What the ballots that haven't been begun can give an entry that's no judge's own, and how much of
// that each entry is barred from. So a ballot only touches the rows of its own entries.
pub type Unread { unbarred: Reach, barred: List<Reach> }

pub spec fn Unread.least(self, entry: Int) -> Int {
  @unbarred.least - (@barred.get(entry)?.least else 0)
}

pub spec fn Unread.most(self, entry: Int) -> Int {
  @unbarred.most - (@barred.get(entry)?.most else 0)
}

// For each entry, it has the least and the most that those ballots can give by the rules.
pub spec fn Unread.is_of(self, contest: Contest, ballots: [Ballot]) -> Bool {
  @barred.size == contest.entries.size and every entry in 0..contest.entries.size {
    @least(entry) == ballots.sum(ballot => least_from(ballot, entry, least_above(contest, 0)))
      and @most(entry) == ballots.sum(ballot => most_from(ballot, entry, contest.top_mark()))
  }
}

// The contest's ballots from the one at `first` on.
pub fn Unread.new(contest: Contest, first: Size) -> Unread {
  require first <= contest.ballots.size
  claim result.is_of(contest, contest.ballots[first..])

  ballots = contest.ballots[first..]
  var unread = Unread { unbarred: Reach {}, barred: List.filled(contest.entries.size, Reach {}) }
  for done, ballot in ballots {
    invariant unread.is_of(contest, ballots[..done])

    unread.adjust(ballot.own, contest.bottom_mark(ballot), contest.top_mark())
  }

  unread
}

pub fn Unread.remove(edit self, contest: Contest, ballot: Ballot) {
  @adjust(ballot.own, -Int(contest.bottom_mark(ballot)), -Int(contest.top_mark()))
}

fn Unread.adjust(edit self, own: [Size], least: Int, most: Int) {
  claim @unbarred == (old @unbarred).plus(least, most) and @barred.size == old @barred.size
  claim if own.all_distinct(it => it) {
    every entry, it in old @barred {
      @barred[entry] == if own.any(other => other == entry) { it.plus(least, most) } else { it }
    }
  }

  @unbarred = @unbarred.plus(least, most)
  for entry in own { @barred[entry] = @barred[entry].plus(least, most) }
}

fn Reach.plus(self, least: Int, most: Int) -> Reach {
  Reach { least: @least + least, most: @most + most }
}

// The prospect of an entry that has had its mark from all the other ballots.
pub fn Unread.prospect(self, entry: Size, points: Int) -> Prospect {
  Prospect {
    points,
    at_worst: points + @unbarred.least - @barred[entry].least,
    at_best: points + @unbarred.most - @barred[entry].most,
  }
}

// The same, for any entry that none of these ballots' judges has as their own.
pub fn Unread.unbarred_prospect(self, points: Int) -> Prospect {
  Prospect { points, at_worst: points + @unbarred.least, at_best: points + @unbarred.most }
}

// Adds a mark that's from `lowest` to `highest`, and is still to come from the judge on stage.
pub fn Prospect.awaiting(self, lowest: Mark, highest: Mark) -> Prospect {
  Prospect { points: @points, at_worst: @at_worst + lowest, at_best: @at_best + highest }
}

// Drawing level counts, since the tie rule could then go either way.
pub fn Prospect.can_catch(self, other: Prospect) -> Bool { @at_best >= other.at_worst }

pub spec fn is_out_of_reach(prospects: [Prospect], entry: Int) -> Bool {
  0 <= entry < prospects.size
    and every rival, it in prospects { rival == entry or prospects[entry].at_worst > it.at_best }
}

// Returns the entry that's bound to end with more than any rival can. It may be behind for now.
pub fn uncatchable(prospects: [Prospect]) -> Size? {
  claim if result is some(winner) { is_out_of_reach(prospects, winner) }
  claim if result is none {
    every entry in 0..prospects.size { not is_out_of_reach(prospects, entry) }
  }

  favorite = try prospects.find_max_by(it => it.at_worst)
  for rival, it in prospects {
    if rival != favorite and it.can_catch(prospects[favorite]) { return none }
  }

  favorite
}
