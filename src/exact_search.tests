import ./samples { Sample }

test "no allowed order has more suspense" (sample: Sample) {
  contest = sample.contest()
  found = best_order(contest)
  allowed = samples.allowed_orders(contest)
  expect allowed.has(found)

  (best, _) = suspense.of_order(contest, found)
  expect not allowed.any(order => suspense.of_order(contest, order).0.beats(best))
}
