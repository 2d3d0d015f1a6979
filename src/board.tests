// Returns (entry, place) for each row.
fn places(tie_rule: [TieBreak], so_far: [MarksSoFar]) -> List<(Int, Int)> {
  merits = List.filled_by(so_far.size, entry => merit(tie_rule, entry, so_far[entry]))
  rank(merits).map(row => (Int(row.entry), row.place))
}

test "more points beat any tie rule" {
  expect places([each(TieBreak.all)], [[5], [1, 1, 4], [7]]) == [(2, 1), (1, 2), (0, 3)]
}

test "countback goes down the marks until one entry has more" {
  expect places([:countback, :shared_place], [[8, 8, 8], [12, 6, 6], [2, 10, 12]])
    == [(2, 1), (1, 2), (0, 3)]
}

test "being passed over doesn't count in a tie" {
  expect places([each(TieBreak.countback, TieBreak.most_judges), :shared_place], [[3], [0, 3, 0]])
    == [(0, 1), (1, 1)]
}

test "the steps apply in the order that the organizer gave" {
  so_far: List<MarksSoFar> = [[3, 3], [6], [3, 3]]
  expect places([:countback, :most_judges, :performed_last], so_far) == [(1, 1), (2, 2), (0, 3)]
  expect places([:most_judges, :countback, :performed_first], so_far) == [(0, 1), (2, 2), (1, 3)]
}

test "a shared place leaves a gap, and keeps the running order" {
  expect places([:shared_place], [[1], [2], [2]]) == [(1, 1), (2, 1), (0, 3)]
}

test "the deciding step is the first that tells two level entries apart" {
  rule: List<TieBreak> = [:most_judges, :countback, :shared_place]
  first = merit(rule, 0, [3, 3])
  expect deciding_step(rule, first, merit(rule, 1, [6])) == :most_judges
  expect deciding_step(rule, first, merit(rule, 1, [5, 1])) == :countback
  expect deciding_step(rule, first, merit(rule, 1, each([3, 3], [3, 4]))) is none
}
