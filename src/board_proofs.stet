// Why comparing merits follows the tie rule.
part of board

spec fn is_descending(marks: [Int]) -> Bool {
  every low in 0..marks.size {
    every high in 0..low { marks[high] >= marks[low] }
  }
}

spec fn is_measure_of(measured: [Int], step: TieBreak, contender: Contender) -> Bool {
  match step {
    :countback => is_descending(measured) and is_permutation(measured, contender.marks)
    :most_judges => measured == [contender.marks.size]
    :performed_first => measured == [-contender.entry]
    :performed_last => measured == [contender.entry]
    :shared_place => measured.size == 0
  }
}

spec fn are_measures_of(measures: [List<Int>], rule: [TieBreak], contender: Contender) -> Bool {
  measures.size == rule.size
    and every at, step in rule { is_measure_of(measures[at], step, contender) }
}

pub spec fn is_merit_of(it: Merit, rule: [TieBreak], contender: Contender) -> Bool {
  it.0 == contender.marks.sum() and are_measures_of(it.1, rule, contender)
}

// Where two such lists first differ, the greater has one more of that mark, and they have the same
// higher ones.
proof fn descending_lists_compare(a: [Int], b: [Int]) {
  require is_descending(a), is_descending(b)
  claim if a > b { stated_ties.wins_countback(a, b) }
  decreases a.size

  if a.size > 0 and b.size > 0 and a[0] == b[0] {
    descending_lists_compare(a[1..], b[1..])
    prove every mark in a + b {
      a.count_of(mark) - b.count_of(mark) == a[1..].count_of(mark) - b[1..].count_of(mark)
    }
  } else if a > b {
    prove every mark in b { mark < a[0] }
    prove b.count_of(a[0]) == 0 and a.count_of(a[0]) > 0
  }
}

proof fn measures_compare(step: TieBreak, x: [Int], a: Contender, y: [Int], b: Contender) {
  require is_measure_of(x, step, a), is_measure_of(y, step, b)
  claim (x > y) == stated_ties.favors(step, a, b)

  // Of two different lists one is greater, and they can't both win a countback.
  if step == :countback {
    descending_lists_compare(x, y)
    descending_lists_compare(y, x)
  }
}

proof fn rules_compare(
  rule: [TieBreak],
  x: [List<Int>],
  a: Contender,
  y: [List<Int>],
  b: Contender,
) {
  require are_measures_of(x, rule, a), are_measures_of(y, rule, b)
  claim (x > y) == stated_ties.wins_tie(rule, a, b)

  if rule.size > 0 {
    measures_compare(rule[0], x[0], a, y[0], b)
    rules_compare(rule[1..], x[1..], a, y[1..], b)
  }
}

pub proof fn merits_compare(rule: [TieBreak], x: Merit, a: Contender, y: Merit, b: Contender) {
  require is_merit_of(x, rule, a), is_merit_of(y, rule, b)
  claim (x > y) == stated_ties.is_ahead(rule, a, b)

  rules_compare(rule, x.1, a, y.1, b)
}

proof fn fewer_are_ahead(merits: [Merit], a: Merit, b: Merit) {
  require a > b
  claim merits.count(other => other > a) + Int(merits.has(a)) <= merits.count(other => other > b)

  if merits.size > 0 {
    prove if merits[0] > a { merits[0] > b }
    fewer_are_ahead(merits[1..], a, b)
  }
}
