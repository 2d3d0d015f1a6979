// Juries with too many orders to try, and a model that still finds how late the decision can be.
import random
import ./contest { Ballot, Contest, Mark }
import ./samples { EntryCount, Kinship, Rule, Sample, Scale }

pub type FreeCount = Int where 17 <= it <= 24
pub type FixedCount = Int where 0 <= it <= 6
pub type OpinionCount = Int where 2 <= it <= 4

// Every free judge casts one of a few `opinions`, which is what keeps the model quick.
pub data LargeSample {
  seed: u32,
  entries: EntryCount,
  free: FreeCount,
  fixed: FixedCount,
  opinions: OpinionCount,
  scale: Scale,
  rule: Rule,
  kinship: Kinship,
}

pub fn LargeSample.contest(self) -> Contest {
  marks = copy @scale.marks.first_items(@entries)
  plain = samples.random_contest(@seed, @entries, @free + @fixed, marks, @rule.steps)
  drawn = samples.with_own_entries(plain, @seed, @kinship)
  var rng = random.new(@seed), ballots = copy drawn.ballots

  // The last slots are fixed most often, since that's where results are decided.
  var slots = List.filled_by(ballots.size, slot => slot)
  for judge, edit ballot in ballots {
    if judge < @fixed {
      ballot.fixed_slot = slots.remove(max(rng.below(slots.size), rng.below(slots.size)))
    } else {
      ballot.fixed_slot = none
      opinion = drawn.ballots[rng.below(@opinions)]
      ballot.marks = opinion.marks
      ballot.own = opinion.own
    }
  }

  rng.shuffle(edit ballots)
  Contest { ..drawn, ballots }
}

// The free judges' unread ballots, sorted and without their names, and each entry's points.
data Stage { unread: List<Ballot>, points: List<Int> }

// Returns the most frames that any allowed order leaves open. It tries every ballot in every slot,
// and saves time only by treating orders as one once they've reached the same Stage.
pub fn most_open_frames(contest: Contest) -> Int {
  free = contest.ballots.filter(it => it.fixed_slot is none).map(it => Ballot { ..it, judge: "" })
  unread = free.sorted_by(it => (it.marks, it.own))
  var stages = Map.of_pairs([(Stage { unread, points: contest.entries.map(_ => 0) }, 0)])
  for slot in 0..contest.ballots.size {
    holder = contest.ballots.first_where(it => it.fixed_slot == slot)
    fixed_later = contest.ballots.filter(it => it.fixed_slot is some(fixed) and fixed > slot)
    var next = Map<Stage, Int>()
    for stage, open_frames in stages {
      var choices: List<Ballot> = if holder is some(it) { [it] } else { copy stage.unread }
      choices.dedup()
      for ballot in choices {
        var after = copy stage
        if holder is none {
          after.unread.remove(after.unread.find(ballot) else panic("it's unread"))
        }

        for entry, mark in ballot.marks { after.points[entry] += mark }
        later = after.unread + fixed_later
        more = contest.scale.count(mark => is_open(stage.points, ballot, mark, later))
        next[after] = max(next.get(after) else 0, open_frames + more)
      }
    }

    stages = next
  }

  stages.values().max() else panic("there's an order")
}

// `points` is from before `ballot`, which has been read up to `last_mark`.
fn is_open(points: [Int], ballot: Ballot, last_mark: Mark, later: [Ballot]) -> Bool {
  is_heard = ballot.marks.map(mark => 0 < mark <= last_mark)
  none_heard = ballot.marks.map(_ => false)
  entries = List.filled_by(points.size, entry => Size(entry))
  entries.all(entry => {
    entries.any(rival => {
      if rival == entry { return false }
      now = samples.worst_swing(ballot, is_heard, entry, rival)
      then = later.sum(it => samples.worst_swing(it, none_heard, entry, rival))
      points[entry] - points[rival] + now + then <= 0
    })
  })
}

test "on a small jury, the model agrees with trying every order" (sample: Sample) {
  contest = Sample { ..sample, judges: min(sample.judges, 4) }.contest()
  expect samples.allowed_orders(contest).map(it => samples.model_suspense(contest, it).0).max()
    == most_open_frames(contest)
}
