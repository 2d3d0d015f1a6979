// Juries with too many orders to try, and a model that still finds how late the decision can be.
import random
import ./contest { Contest, Mark }
import ./samples { EntryCount, Rule, Sample, Scale }

pub type FreeCount = Int where 17 <= it <= 24
pub type FixedCount = Int where 0 <= it <= 6
pub type OpinionCount = Int where 2 <= it <= 4

// Every free judge casts one of a few `opinions`, which is what keeps the model quick.
pub data LargeSample {
  seed: u32,
  entries: EntryCount,
  free: FreeCount,
  fixed: FixedCount,
  opinions: OpinionCount,
  scale: Scale,
  rule: Rule,
}

pub fn LargeSample.contest(self) -> Contest {
  marks = copy @scale.marks.first_items(@entries)
  drawn = samples.random_contest(@seed, @entries, @free + @fixed, marks, @rule.steps)
  var rng = random.new(@seed), ballots = copy drawn.ballots

  // The last slots are fixed most often, since that's where results are decided.
  var slots = List.filled_by(ballots.size, slot => slot)
  for judge, edit ballot in ballots {
    if judge < @fixed {
      ballot.fixed_slot = slots.remove(max(rng.below(slots.size), rng.below(slots.size)))
    } else {
      ballot.fixed_slot = none
      ballot.marks = drawn.ballots[rng.below(@opinions)].marks
    }
  }

  rng.shuffle(edit ballots)
  Contest { ..drawn, ballots }
}

// The free judges' unread ballots, sorted, and each entry's points.
data Stage { unread: List<List<Mark>>, points: List<Int> }

// Returns the most frames that any allowed order leaves open. It tries every ballot in every slot,
// and saves time only by treating orders as one once they've reached the same Stage.
pub fn most_open_frames(contest: Contest) -> Int {
  free = contest.ballots.filter(it => it.fixed_slot is none).map(it => it.marks).sorted()
  var stages = Map.of_pairs([(Stage { unread: free, points: contest.entries.map(_ => 0) }, 0)])
  for slot in 0..contest.ballots.size {
    holder = contest.ballots.first_where(it => it.fixed_slot == slot)
    var next = Map<Stage, Int>()
    for stage, open_frames in stages {
      var choices: List<List<Mark>> = if holder is some(it) {
        [it.marks]
      } else {
        copy stage.unread
      }

      choices.dedup()
      for marks in choices {
        var after = copy stage
        if holder is none {
          after.unread.remove(after.unread.find(marks) else panic("it's unread"))
        }

        for entry, mark in marks { after.points[entry] += mark }
        more = contest.scale.count(mark => is_open(contest, stage.points, slot, marks, mark))
        next[after] = max(next.get(after) else 0, open_frames + more)
      }
    }

    stages = next
  }

  stages.values().max() else panic("there's an order")
}

// `points` is from before the ballot in `slot`, whose `marks` have been read up to `last_mark`.
fn is_open(contest: Contest, points: [Int], slot: Int, marks: [Mark], last_mark: Mark) -> Bool {
  is_heard = marks.map(mark => 0 < mark <= last_mark)
  none_heard = marks.map(_ => false)
  later = contest.ballots.size - slot - 1
  entries = List.filled_by(marks.size, entry => Int(entry))
  entries.all(entry => {
    entries.any(rival => {
      if rival == entry { return false }
      now = samples.worst_swing(marks, is_heard, entry, rival)
      each_later = samples.worst_swing(marks, none_heard, entry, rival)
      points[entry] - points[rival] + now + later * each_later <= 0
    })
  })
}

test "on a small jury, the model agrees with trying every order" (sample: Sample) {
  contest = Sample { ..sample, judges: min(sample.judges, 4) }.contest()
  expect samples.allowed_orders(contest).map(it => samples.model_suspense(contest, it).0).max()
    == most_open_frames(contest)
}
