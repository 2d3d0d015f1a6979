import ./samples { Sample }

test "the measure matches the model" (sample: Sample) {
  contest = sample.contest()
  order: List<Size> = List.filled_by(contest.ballots.size, judge => judge)
  measured = measure(contest, order).suspense
  expect (measured.open_frames, measured.lead_changes, -Int(measured.gaps))
    == samples.model_suspense(contest, order)
}

test "a later decision beats more lead changes, which beat a closer race" {
  middling = Suspense { open_frames: 5, lead_changes: 2, gaps: 10 }
  expect Suspense { open_frames: 6, lead_changes: 0, gaps: 99 }.beats(middling)
  expect Suspense { ..middling, lead_changes: 3, gaps: 99 }.beats(middling)
  expect Suspense { ..middling, gaps: 9 }.beats(middling)
  expect not middling.beats(middling)
}

test "drawing level in a shared place is a lead change, and pulling away again isn't" {
  expect is_lead_change(1, [0], [0, 1])
  expect not is_lead_change(2, [0, 1], [1])
  expect not is_lead_change(0, [0], [1])
}

test "any new leader is a lead change, however many share the lead" {
  (before, after) = (each(1..16), each(1..16))
  entries: List<Size> = [0, 1, 2, 3]
  leaders_before = entries.filter(entry => (before & (1 << entry)) != 0)
  leaders_after = entries.filter(entry => (after & (1 << entry)) != 0)
  expect is_lead_change(1, leaders_before, leaders_after) == ((after & ~before) != 0)
}
