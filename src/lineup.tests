import random
import ./samples { Sample }

test "free judges go around the fixed ones" {
  slots: List<Size?> = [3, none, 1, none]
  ballots = slots.map(fixed_slot => Ballot { judge: "", fixed_slot, marks: [] })
  expect free_judges(ballots) == [1, 3]
  expect around_fixed(ballots, [3, 1]) == [3, 2, 1, 0]
}

test "the ballots follow any order that keeps the fixed slots" (sample: Sample, seed: u32) {
  contest = sample.contest()
  var free = free_judges(contest.ballots), rng = random.new(seed)
  rng.shuffle(edit free)
  order = around_fixed(contest.ballots, free)
  expect arrange(contest, order).ballots == order.map(judge => contest.ballots[judge])
}
