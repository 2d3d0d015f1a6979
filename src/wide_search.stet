// Searches among more judges than the exact search can. The decision still comes as late as any
// order could make it, but the lead changes are only the most that were found.
import random
import ./contest { Ballot, Contest }
import ./lineup
import ./suspense { Suspense, Totals }
import ./work { Work }

// An order of just the free judges, and the suspense of the whole show with them in it. `cost`
// is the work that it took to measure.
data Candidate { free: List<Size>, suspense: Suspense, cost: Work }

fn candidate(contest: Contest, take free: List<Size>) -> Candidate {
  measured = suspense.measure(contest, lineup.around_fixed(contest.ballots, free))
  Candidate { free, suspense: measured.suspense, cost: measured.cost }
}

fn Candidate.keep_better(edit self, other: Candidate) {
  if other.suspense.beats(@suspense) { self = other }
}

// Finds the latest decision whatever that costs, and then spends `budget` on lead changes. The same
// contest always gives the same order.
pub fn good_order(contest: Contest, budget: Work) -> List<Size> {
  best = add_lead_changes(contest, latest_decision(contest), budget)
  lineup.around_fixed(contest.ballots, best.free)
}

// How much reading a ballot adds to the winner's worst case, and takes from the rival's best.
fn setback(contest: Contest, ballot: Ballot, winner: Size, rival: Size) -> Int {
  gained = Int(ballot.marks[winner]) - ballot.if_allowed(winner, contest.bottom_mark(ballot))
  missed = Int(ballot.if_allowed(rival, contest.top_mark())) - ballot.marks[rival]
  gained + missed
}

// The result is open while any one rival can catch the winner. A rival stays in reach longest if
// the judges who set it back least go first. That settles which turn decides the result, and leaves
// only the choice of its judge.
fn latest_decision(contest: Contest) -> Candidate {
  var totals = Totals(contest)
  for judge in 0..contest.ballots.size { totals.add(contest, judge) }
  winner = totals.sums.find_max_by(points => points) else panic("a contest has entries")

  free = lineup.free_judges(contest.ballots)
  var chases = List<Candidate>()
  for rival in 0..contest.entries.size {
    if rival == winner { continue }
    chases.push(candidate(contest, free.sorted_by(judge => {
      setback(contest, contest.ballots[judge], winner, rival)
    })))
  }

  var best = copy chases[0]
  for chase in chases { best.keep_better(chase) }

  deciding_slot = best.suspense.open_frames / contest.scale.size
  holders = lineup.slot_holders(contest.ballots)
  if deciding_slot == holders.size or holders[deciding_slot] is not none { return best }

  deciding_place = holders[..deciding_slot].count(holder => holder is none)
  for chase in chases {
    if chase.suspense.open_frames / contest.scale.size < deciding_slot { continue }
    place = best_to_move(contest, chase.free, deciding_slot, deciding_place)
    var moved = copy chase.free
    moved.insert(deciding_place, moved.remove(place))
    best.keep_better(candidate(contest, moved))
  }

  best
}

// Returns the place in `free` of the judge who would keep the turn in `slot` open longest, if they
// were moved to `place`, which is that slot's. It measures only that turn, since a whole order for
// each of 1,000 judges takes half a minute.
fn best_to_move(contest: Contest, free: [Size], slot: Size, place: Size) -> Size {
  order = lineup.around_fixed(contest.ballots, free)
  var before_slot = Totals(contest)
  for judge in order[..slot] { before_slot.add(contest, judge) }

  open_frames = List.filled_by(free.size, from => {
    // A judge who comes from an earlier place leaves a gap, and the one who was in `place` moves
    // up.
    var through_slot = copy before_slot
    through_slot.add(contest, free[max(from, place)])
    suspense.open_frames_in_turn(contest, through_slot, free[from])
  })

  open_frames.find_max_by(count => count) else panic("a free slot has a free judge")
}

// Simulated annealing: swaps two judges at a time, and puts up with a worse order less and less
// often. It never gives up an open frame.
fn add_lead_changes(contest: Contest, start: Candidate, budget: Work) -> Candidate {
  if start.free.size < 2 { return start }
  var rng = random.new(0), best = copy start, current = copy start, work_left = Int(budget)

  // Work counts only in multiples of this, so an order that has few ties costs no more than one
  // that has none.
  per_order = work.per_order(contest)
  while work_left >= per_order {
    var free = copy current.free
    free.swap(rng.below(free.size), rng.below(free.size))
    next = candidate(contest, free)
    temperature = 0.4 * F64(work_left / per_order) / F64(budget / per_order)
    work_left -= next.cost - next.cost % per_order
    if next.suspense.open_frames < current.suspense.open_frames { continue }

    gain = appeal(contest, next.suspense) - appeal(contest, current.suspense)
    if gain >= 0.0 or rng.float() < (gain / temperature).exp() {
      best.keep_better(next)
      current = next
    }
  }

  best
}

// Most swaps leave the lead changes as they were, so narrower margins show the way to more of them.
fn appeal(contest: Contest, measured: Suspense) -> F64 {
  gaps = F64(measured.gaps) / F64(contest.top_mark()) / F64(contest.ballots.size)
  F64(measured.lead_changes) - 0.5 * gaps
}
