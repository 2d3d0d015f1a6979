import ./samples { Sample }

test "no allowed order has more suspense" (sample: Sample) {
  contest = sample.contest()
  found = best_order(contest)
  allowed = samples.allowed_orders(contest)
  expect allowed.has(found)

  best = suspense.measure(contest, found).suspense
  expect not allowed.any(order => suspense.measure(contest, order).suspense.beats(best))
}
