import random
import ./samples { Sample }

test "it picks the model's leaders, however long ago each was last in a tie" (sample: Sample) {
  contest =
    samples.random_contest(sample.seed, sample.entries, 24, sample.marks(), sample.rule.steps)
  var rng = random.new(sample.seed), tie_breaker = SearchTieBreaker()
  var order = List.filled_by(contest.ballots.size, judge => Size(judge))
  rng.shuffle(edit order)
  ballots = order.map(judge => contest.ballots[judge])
  for count in 0..=order.size {
    rows = samples.model_board(contest, samples.awards_until(ballots, count - 1, Int.max_value()))
    var tied = rows.filter(row => row.2 == rows[0].2).map(row => Size(row.1)).sorted()
    tie_breaker.settle(contest, order[..count], edit tied)
    expect tied == rows.filter(row => row.0 == 1).map(row => Size(row.1))
  }
}
