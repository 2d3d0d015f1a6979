// Measures how exciting an order is. It looks only at what it needs, since the search tries far too
// many orders to work out all their frames.
import ./board
import ./contest { Contest, Mark }
import ./decision
import ./show

// Each part is a sum over an order's turns.
pub data Suspense {
  open_frames: Int = 0,  // The frames on which more than one entry could still win.
  lead_changes: Int = 0,
  gaps: i128 = 0,  // The leader's margin after each turn, weighted toward the later turns.
}

pub fn Suspense.plus(self, other: Suspense) -> Suspense {
  Suspense {
    open_frames: @open_frames + other.open_frames,
    lead_changes: @lead_changes + other.lead_changes,
    gaps: @gaps + other.gaps,
  }
}

// A late decision comes first, then lead changes, and then a close race.
pub fn Suspense.beats(self, other: Suspense) -> Bool {
  (@open_frames, @lead_changes, other.gaps) > (other.open_frames, other.lead_changes, @gaps)
}

// How things stand after some whole ballots, which doesn't depend on their order.
pub data Standing { ballots_read: Size, leaders: List<Size>, margin: Int, is_open: Bool }

pub fn no_points(contest: Contest) -> List<Int> { List.filled(contest.entries.size, 0) }

pub fn add_ballot(edit sums: List<Int>, marks: [Mark]) {
  for entry, mark in marks { sums[entry] += mark }
}

// `sums` has to be the totals of `judges`.
pub fn standing(contest: Contest, judges: [Size], sums: [Int]) -> Standing {
  var first = 0, second = 0
  for points in sums {
    second = max(second, min(first, points))
    first = max(first, points)
  }

  var leaders = List<Size>()
  for entry, points in sums {
    if points == first { leaders.push(entry) }
  }

  if leaders.size > 1 { leaders = break_tie(contest, judges, leaders) }

  left = contest.ballots.size - judges.size
  runner_up = decision.prospect(contest, second, left)
  is_open = runner_up.can_catch(decision.prospect(contest, first, left))
  Standing { ballots_read: judges.size, leaders, margin: first - second, is_open }
}

fn break_tie(contest: Contest, judges: [Size], tied: [Size]) -> List<Size> {
  merits = tied.map(entry => {
    board.merit(contest.tie_rule, entry, judges.map(judge => contest.ballots[judge].marks[entry]))
  })

  board.rank(merits).filter(row => row.place == 1).map(row => tied[row.entry])
}

// The lead changes when a ballot puts an entry in first place that wasn't there before it. The
// first ballot doesn't count, since there was no lead to take.
pub fn is_lead_change(slot: Size, leaders_before: [Size], leaders_after: [Size]) -> Bool {
  slot > 0 and leaders_after.any(entry => not leaders_before.has(entry))
}

// Measures one judge's turn. `sums` is the totals before it.
pub fn of_turn(
  contest: Contest,
  sums: [Int],
  before: Standing,
  judge: Size,
  after: Standing,
) -> Suspense {
  // Once the result is decided it stays so, which leaves only one turn to look inside.
  open_frames = if after.is_open {
    contest.scale.size
  } else if before.is_open {
    open_frames_in_turn(contest, sums, before.ballots_read, judge)
  } else {
    0
  }

  Suspense {
    open_frames,
    lead_changes: Int(is_lead_change(before.ballots_read, before.leaders, after.leaders)),
    gaps: i128(after.margin) * after.ballots_read,
  }
}

// `sums` is the totals before the turn.
pub fn open_frames_in_turn(contest: Contest, sums: [Int], slot: Size, judge: Size) -> Size {
  contest.scale.partition_point(mark => is_open_at(contest, sums, slot + 1, judge, mark))
}

fn is_open_at(contest: Contest, sums: [Int], ballots_begun: Size, judge: Size, mark: Mark) -> Bool {
  (lowest_unread, top_mark) = (contest.lowest_unread(mark), contest.top_mark())
  left = contest.ballots.size - ballots_begun
  prospects = List.filled_by(sums.size, entry => {
    given = contest.ballots[judge].marks[entry]
    if show.is_known(given, mark, top_mark) {
      decision.prospect(contest, sums[entry] + given, left)
    } else {
      decision.prospect(contest, sums[entry], left).awaiting(lowest_unread, top_mark)
    }
  })

  decision.uncatchable(prospects) is none
}

pub fn of_order(contest: Contest, order: [Size]) -> Suspense {
  var sums = no_points(contest), next_sums = no_points(contest)
  var before = standing(contest, [], sums), sum = Suspense {}
  for slot, judge in order {
    add_ballot(edit next_sums, contest.ballots[judge].marks)
    after = standing(contest, order[..=slot], next_sums)
    sum = sum.plus(of_turn(contest, sums, before, judge, after))
    add_ballot(edit sums, contest.ballots[judge].marks)
    before = after
  }

  sum
}
