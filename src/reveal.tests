import ./samples { Sample }

test "every frame matches the model" (sample: Sample) {
  contest = sample.contest()
  show = play(contest)
  expect show.opening.map(row => (row.place, Int(row.entry), row.points))
    == samples.model_board(contest, [])
  expect show.turns.map(turn => turn.ballot) == contest.ballots
  for slot, turn in show.turns {
    expect turn.frames.map(it => it.mark) == contest.scale
    for it in turn.frames {
      awards = samples.awards_until(contest.ballots, slot, it.mark)
      expect it.rows.map(row => (row.place, Int(row.entry), row.points))
        == samples.model_board(contest, awards)
      expect it.uncatchable.map(entry => Int(entry)) == samples.model_winner(contest, awards)
    }
  }
}

test "a frame gives away nothing about the ballots after it" (sample: Sample, other_seed: u32) {
  contest = sample.contest()
  half = contest.ballots.size / 2
  others = Sample { ..sample, seed: other_seed }.contest().ballots
  changed = Contest { ..contest, ballots: contest.ballots[..half] + others[half..] }
  expect play(changed).turns[..half] == play(contest).turns[..half]
}
