// An entry that's sure of nothing, and could get 12 from each of `ballots_left`.
fn hoping(points: Int, ballots_left: Size) -> Prospect {
  Prospect { points, at_worst: points, at_best: points + ballots_left * 12 }
}

test "a margin has to exceed what's left, and not just equal it" {
  expect uncatchable([hoping(10, 2), hoping(34, 2)]) is none
  expect uncatchable([hoping(10, 2), hoping(35, 2)]) == 1
}

test "the third entry keeps it open when the second has had its last mark" {
  expect uncatchable([hoping(30, 0), hoping(29, 0), hoping(20, 1)]) is none
  expect uncatchable([hoping(30, 0), hoping(29, 0), hoping(17, 1)]) == 0
}

test "level points decide nothing" { expect uncatchable([hoping(5, 0), hoping(5, 0)]) is none }

test "an entry that's behind has won if it's bound to pass the leader" {
  expect uncatchable([hoping(7, 0), hoping(5, 0).awaiting(2, 3)]) is none
  expect uncatchable([hoping(7, 0), hoping(5, 0).awaiting(3, 3)]) == 1
}
