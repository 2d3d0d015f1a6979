// A slow model of what could still happen. It tries every ballot that a judge could soundly cast.
import ./contest { Ballot, Mark }
import ./samples { Award }

// Every ballot that a judge could cast, as the mark for each entry.
pub fn alternatives(real: Ballot) -> List<List<Mark>> {
  var ballots: List<List<Mark>> = [[]]
  for mark in real.marks {
    ballots =
      ballots.flat_map(it => List.filled_by(it.size + 1, at => it[..at] + [mark] + it[at..]))
  }

  ballots.filter(marks => real.own.all(entry => marks[entry] == 0))
}

// Tries every sound ballot that agrees with `heard`, for every judge. Returns the entry that beats
// each rival whichever are cast, the least that it can end with, and the most that another can.
pub fn certain_winner(ballots: [Ballot], heard: [Award]) -> (Int, Int, Int)? {
  choices = List.filled_by(ballots.size, slot => {
    said = heard.filter(award => award.slot == slot)
    possible = alternatives(ballots[slot])
    possible.filter(marks => said.all(award => marks[award.entry] == award.mark))
  })

  entries = List.filled_by(ballots[0].marks.size, entry => Int(entry))
  winner = try entries.first_where(entry => {
    entries.all(rival => rival == entry or least(choices, it => Int(it[entry]) - it[rival]) > 0)
  })

  finishes = entries.filter(it => it != winner).map(rival => -least(choices, it => -Int(it[rival])))
  (winner, least(choices, it => Int(it[winner])), finishes.max() else panic("there are rivals"))
}

// The least that a sum over the judges can be, since each chooses a ballot without the others.
pub fn least(choices: [List<List<Mark>>], term: fn([Mark]) -> Int) -> Int {
  choices.sum(ballots => ballots.map(marks => term(marks)).min() else panic("one ballot is real"))
}
