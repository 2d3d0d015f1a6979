import random
import ./large_jury { LargeSample }
import ./samples { Sample }
import ./search

fn shuffled_order(contest: Contest, seed: u32) -> List<Size> {
  var free = lineup.free_judges(contest.ballots), rng = random.new(seed)
  rng.shuffle(edit free)
  lineup.around_fixed(contest.ballots, free)
}

// The proof says only that a worse order never passes. These also show that the best ones do.
fn expect_the_models_verdict(contest: Contest, seed: u32) {
  most = large_jury.most_open_frames(contest)
  for order in [shuffled_order(contest, seed), search.choose_order(contest, work_budget: 0)] {
    expect is_latest(contest, show.play(contest, order))
      == (samples.model_suspense(contest, order).0 == most)
  }
}

test "an order of a small jury passes just if none is decided later" (sample: Sample, seed: u32) {
  expect_the_models_verdict(sample.contest(), seed)
}

test "an order of a large jury passes just if none is decided later" (
  sample: LargeSample,
  seed: u32,
) {
  expect_the_models_verdict(sample.contest(), seed)
}

test "the search's order passes when the judges all differ" (
  seed: u32,
  size: u8,
  scale: samples.Scale,
  kinship: samples.Kinship,
) {
  (entries, judges) = (4 + Int(size) % 5, 24 + Int(size) / 8)
  marks = scale.marks.first_items(entries)
  plain = samples.random_contest(seed, entries, judges, marks, [:shared_place])
  contest = samples.with_own_entries(plain, seed, kinship)
  expect is_latest(contest, show.play(contest, search.choose_order(contest, work_budget: 20_000)))
}
