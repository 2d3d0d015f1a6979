import ./exact_search
import ./samples { Sample }

test "the decision is as late as the exact search's, with or without swaps" (sample: Sample) {
  contest = sample.contest()
  found = good_order(contest, each(0, 30) * work.per_order(contest))
  expect samples.allowed_orders(contest).has(found)
  expect suspense.measure(contest, found).suspense.open_frames
    == suspense.measure(contest, exact_search.best_order(contest)).suspense.open_frames
}

test "on larger juries, it comes within one lead change of the best" {
  contest =
    samples.random_contest(each(1, 2, 3, 4, 5, 6), 8, 14, [12, 10, 8, 5, 3, 1], [:shared_place])
  found = suspense.measure(contest, good_order(contest, 5000 * work.per_order(contest))).suspense
  best = suspense.measure(contest, exact_search.best_order(contest)).suspense
  expect found.open_frames == best.open_frames
  expect found.lead_changes >= best.lead_changes - 1
}
