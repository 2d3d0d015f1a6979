// Measures how exciting an order is. It looks only at what it needs, since the search tries far too
// many orders to work out all their frames.
import ./contest { Ballot, Contest, Mark }
import ./decision { Unread }
import ./show
import ./search_ties { SearchTieBreaker }
import ./work { Work }

// Each part is a sum over an order's turns.
pub data Suspense {
  open_frames: Int = 0,  // The frames on which more than one entry could still win.
  lead_changes: Int = 0,
  gaps: i128 = 0,  // The leader's margin after each turn, weighted toward the later turns.
}

pub fn Suspense.plus(self, other: Suspense) -> Suspense {
  Suspense {
    open_frames: @open_frames + other.open_frames,
    lead_changes: @lead_changes + other.lead_changes,
    gaps: @gaps + other.gaps,
  }
}

// A late decision comes first, then lead changes, and then a close race.
pub fn Suspense.beats(self, other: Suspense) -> Bool {
  (@open_frames, @lead_changes, other.gaps) > (other.open_frames, other.lead_changes, @gaps)
}

// How things stand after some whole ballots, which doesn't depend on their order.
pub data Standing { ballots_read: Size, leaders: List<Size>, margin: Int, is_open: Bool }

// Each entry's points from some whole ballots, and what the rest can still give it.
pub data Totals {
  sums: List<Int>,
  unread: Unread,
  own_left: Size,  // How many own entries the rest have between them.
}

pub fn Totals.new(contest: Contest) -> Totals {
  Totals {
    sums: List.filled(contest.entries.size, 0),
    unread: Unread(contest, 0),
    own_left: contest.ballots.sum(ballot => ballot.own.size),
  }
}

pub fn Totals.add(edit self, contest: Contest, judge: Size) {
  ballot = contest.ballots[judge]
  for entry, mark in ballot.marks { @sums[entry] += mark }
  @unread.remove(contest, ballot)
  @own_left -= ballot.own.size
}

// A certain winner would have the highest worst case, and be the only entry that can reach it.
fn Totals.is_open(self) -> Bool {
  var target = 0, first = 0, second = 0
  for entry, points in @sums {
    it = @unread.prospect(entry, points)
    target = max(target, it.at_worst)
    second = max(second, min(first, it.at_best))
    first = max(first, it.at_best)
  }

  second >= target
}

// `totals` has to be those of `judges`, and `tie_breaker` has to be new or from earlier in their
// order.
pub fn standing(
  contest: Contest,
  judges: [Size],
  totals: Totals,
  edit tie_breaker: SearchTieBreaker,
) -> Standing {
  var first = 0, second = 0
  for points in totals.sums {
    second = max(second, min(first, points))
    first = max(first, points)
  }

  var leaders = List<Size>()
  for entry, points in totals.sums {
    if points == first { leaders.push(entry) }
  }

  if leaders.size > 1 { tie_breaker.settle(contest, judges, edit leaders) }

  // If no judge to come has an entry of their own, every entry can still get the same. Then only
  // the top two scores matter, whoever has them, which is a fifth faster.
  is_open = if totals.own_left == 0 {
    totals.unread.unbarred_prospect(second).can_catch(totals.unread.unbarred_prospect(first))
  } else {
    totals.is_open()
  }

  Standing { ballots_read: judges.size, leaders, margin: first - second, is_open }
}

// The lead changes when a ballot puts an entry in first place that wasn't there before it. The
// first ballot doesn't count, since there was no lead to take. Both lists are in the order that the
// entries performed, so one pass is enough, even if hundreds share the lead.
pub fn is_lead_change(slot: Size, leaders_before: [Size], leaders_after: [Size]) -> Bool {
  var still_leading = 0
  for entry in leaders_before {
    if leaders_after.get(still_leading) == entry { still_leading += 1 }
  }

  slot > 0 and still_leading < leaders_after.size
}

// Measures one judge's turn. `totals` is from the end of it.
pub fn of_turn(
  contest: Contest,
  totals: Totals,
  before: Standing,
  judge: Size,
  after: Standing,
) -> Suspense {
  // Once the result is decided it stays so, which leaves only one turn to look inside.
  open_frames = if after.is_open {
    contest.scale.size
  } else if before.is_open {
    open_frames_in_turn(contest, totals, judge)
  } else {
    0
  }

  Suspense {
    open_frames,
    lead_changes: Int(is_lead_change(before.ballots_read, before.leaders, after.leaders)),
    gaps: i128(after.margin) * after.ballots_read,
  }
}

// `totals` is from the end of the turn.
pub fn open_frames_in_turn(contest: Contest, totals: Totals, judge: Size) -> Size {
  contest.scale.partition_point(mark => is_open_at(contest, totals, contest.ballots[judge], mark))
}

fn is_open_at(contest: Contest, totals: Totals, ballot: Ballot, mark: Mark) -> Bool {
  (lowest_unread, top_mark) = (contest.lowest_unread(ballot, mark), contest.top_mark())
  prospects = List.filled_by(totals.sums.size, entry => {
    if show.awaits_mark(ballot, entry, mark, top_mark) {
      so_far = totals.sums[entry] - ballot.marks[entry]
      totals.unread.prospect(entry, so_far).awaiting(lowest_unread, top_mark)
    } else {
      totals.unread.prospect(entry, totals.sums[entry])
    }
  })

  decision.uncatchable(prospects) is none
}

// An order's suspense, and the work that it took to find that out.
pub data Measurement { suspense: Suspense, cost: Work }

pub fn measure(contest: Contest, order: [Size]) -> Measurement {
  var totals = Totals(contest), tie_breaker = SearchTieBreaker()
  var before = standing(contest, [], totals, edit tie_breaker), sum = Suspense {}
  for slot, judge in order {
    totals.add(contest, judge)
    after = standing(contest, order[..=slot], totals, edit tie_breaker)
    sum = sum.plus(of_turn(contest, totals, before, judge, after))
    before = after
  }

  Measurement { suspense: sum, cost: work.per_order(contest) + tie_breaker.work_done() }
}
