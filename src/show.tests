import random
import ./samples { Sample }
import ./staging { ballots_in_file_order, file_order }

test "every frame matches the model" (sample: Sample) {
  contest = sample.contest()
  ballots = ballots_in_file_order(contest)
  played = play(contest, file_order(contest))
  expect played.opening.map(row => (row.place, Int(row.entry), row.points))
    == samples.model_board(contest, [])
  expect played.turns.map(turn => turn.ballot) == ballots
  for slot, turn in played.turns {
    expect turn.frames.map(it => it.mark) == contest.scale
    for it in turn.frames {
      awards = samples.awards_until(ballots, slot, it.mark)
      expect it.rows.map(row => (row.place, Int(row.entry), row.points))
        == samples.model_board(contest, awards)
      expect it.uncatchable.map(entry => Int(entry)) == samples.model_winner(ballots, awards)
    }
  }
}

test "a frame gives away nothing about the ballots after it" (sample: Sample, other_seed: u32) {
  contest = sample.contest()
  order = file_order(contest)
  half = order.size / 2
  var ballots = copy contest.ballots, rng = random.new(other_seed)
  for judge in order[half..] {
    edit ballot = ballots[judge]
    var marks = sample.marks()
    marks.grow_to(sample.entries - ballot.own.size, 0)
    rng.shuffle(edit marks)
    for entry in ballot.own { marks.insert(entry, 0) }
    ballot.marks = marks
  }

  expect play(Contest { ..contest, ballots }, order).turns[..half]
    == play(contest, order).turns[..half]
}
