// The organizer's tie rule as README.md words it, for claims. It calls none of the code that it
// judges, which is src/board.stet. The search follows the same rule in src/search_ties.stet.
import ./contest { TieBreak }

// An entry, and the marks that have been read out for it. Being passed over isn't a mark.
pub spec data Contender { entry: Int, marks: [Int] }

// At the highest mark that they don't have equally often, `a` has more.
pub spec fn wins_countback(a: [Int], b: [Int]) -> Bool {
  any mark in a {
    a.count_of(mark) > b.count_of(mark)
      and every other in a + b { other <= mark or a.count_of(other) == b.count_of(other) }
  }
}

pub spec fn favors(step: TieBreak, a: Contender, b: Contender) -> Bool {
  match step {
    :countback => wins_countback(a.marks, b.marks)
    :most_judges => a.marks.size > b.marks.size
    :performed_first => a.entry < b.entry
    :performed_last => a.entry > b.entry
    :shared_place => false
  }
}

// The first step that favors either of them settles it.
pub spec fn wins_tie(rule: [TieBreak], a: Contender, b: Contender) -> Bool {
  step = rule.first() else return false
  favors(step, a, b) or (not favors(step, b, a) and wins_tie(rule[1..], a, b))
}

pub spec fn is_ahead(rule: [TieBreak], a: Contender, b: Contender) -> Bool {
  if a.marks.sum() == b.marks.sum() { wins_tie(rule, a, b) } else { a.marks.sum() > b.marks.sum() }
}
