import server/scenarios
import ./command { unindented_script }
import ./large_jury { LargeSample }
import ./sample_files { harvest, trees }
import ./samples

test "a jury that's too large for the exact search still keeps its fixed slots" {
  contest = samples.random_contest(1, 8, 30, [3, 2, 1], [:performed_first])
  expect lineup.free_judges(contest.ballots).size > exact_search.max_free_judges

  order = choose_order(contest, work_budget: 100_000)
  expect order.sorted() == List.filled_by(30, judge => Size(judge))
  for slot, judge in order { expect (contest.ballots[judge].fixed_slot else slot) == slot }
}

test "a large jury's decision is as late as any order could make it" (sample: LargeSample) {
  contest = sample.contest()
  expect lineup.free_judges(contest.ballots).size > exact_search.max_free_judges

  order = choose_order(contest, work_budget: each(0, 100_000))
  expect order.sorted() == List.filled_by(contest.ballots.size, judge => Size(judge))
  for slot, judge in order { expect (contest.ballots[judge].fixed_slot else slot) == slot }
  expect samples.model_suspense(contest, order).0 == large_jury.most_open_frames(contest)
}

test "a judge whose marks are foregone isn't kept for last" with scenarios {
  source = harvest("1", trees(4), [
    "judge: North; 1 Ash",
    "judge: East; own: Birch; own: Cedar; own: Damson; 1 Ash",
  ])
  script = unindented_script(source)
  expect script.contains("JUDGE 1 OF 2: East") and script.contains("open until 0:20")
}
