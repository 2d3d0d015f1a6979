// Puts the entries in order, by their points and then by the organizer's tie rule. This ranks every
// board that's shown, and is proved to follow src/stated_ties.stet.
part board_proofs

import ./contest { Mark, TieBreak }
import ./stated_ties { Contender }

// The marks that have been read out for one entry. Nothing here sees an unread mark, so the order
// of a tie can't give one away.
pub type MarksSoFar = List<Mark>

// Merits compare part by part, and the greater is ahead: points first, and then each step of the
// tie rule.
pub type Merit = (Int, List<List<Int>>)

// Places count from 1. Entries that share one are followed by a gap, as in 1, 1, 3.
pub data Row { entry: Size, points: Int, place: Int }

pub fn position_of(rows: [Row], entry: Size) -> Size {
  rows.find_where(row => row.entry == entry) else panic("every entry has a row")
}

pub fn points(marks: [Mark]) -> Int {
  claim result == marks.sum()

  marks.sum(mark => Int(mark))
}

pub spec fn contender(entry: Int, marks: [Mark]) -> Contender {
  Contender { entry, marks: marks.filter(mark => mark > 0).map(mark => Int(mark)) }
}

pub fn merit(tie_rule: [TieBreak], entry: Size, marks: [Mark]) -> Merit {
  claim result.0 == marks.sum()
  claim is_merit_of(result, tie_rule, contender(entry, marks))

  (points(marks), tie_rule.map(step => measure(step, entry, marks)))
}

fn measure(step: TieBreak, entry: Size, marks: [Mark]) -> List<Int> {
  claim is_measure_of(result, step, contender(entry, marks))

  match step {
    // With the highest marks first, the first difference is a mark that one entry has more of.
    :countback => marks.filter(mark => mark > 0).map(mark => Int(mark)).sorted().reversed()
    :most_judges => [marks.count(mark => mark > 0)]
    :performed_first => [-entry]
    :performed_last => [entry]
    :shared_place => []
  }
}

// Returns the step of the tie rule that puts one of two entries ahead, if their points don't.
pub fn deciding_step(tie_rule: [TieBreak], a: Merit, b: Merit) -> TieBreak? {
  if a.0 != b.0 { return none }
  for index, step in tie_rule {
    if a.1[index] != b.1[index] { return step }
  }

  none
}

// Returns the board from top to bottom, given each entry's merit.
pub fn rank(merits: [Merit]) -> List<Row> {
  // Every entry has exactly one row, with its own points.
  claim result.size == merits.size
  claim every row in result {
    row.entry < merits.size and row.points == merits[row.entry].0
  }

  claim result.all_distinct(row => row.entry)

  // An entry's place is one more than the number that are ahead of it.
  claim every row in result {
    row.place == 1 + merits.count(other => other > merits[row.entry])
  }

  // The rows are in order of place and then of entry, and none is above one that's ahead of it.
  claim every low in 0..result.size {
    every high in 0..low {
      (result[high].place, result[high].entry) < (result[low].place, result[low].entry)
    }
  }

  claim every low in 0..result.size {
    every high in 0..low { not (merits[result[low].entry] > merits[result[high].entry]) }
  }

  claim every low in 0..result.size {
    every high in 0..low { result[high].points >= result[low].points }
  }

  var rows = List.filled_by(merits.size, entry => {
    Row { entry, points: merits[entry].0, place: 1 + merits.count(other => other > merits[entry]) }
  })

  prove every a in merits {
    every b in merits {
      if a > b {
        merits.count(other => other > a) < merits.count(other => other > b)
      }
    }
  } by {
    fewer_are_ahead(merits, a, b)
  }

  rows.sort_by(row => row.place)
  rows
}
