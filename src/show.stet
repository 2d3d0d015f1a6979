// Works out the board after every mark. The script and the animation are both made from this.
import ./board { Row }
import ./contest { Ballot, Contest, Mark, TieBreak }
import ./decision { Prospect }
import ./lineup

// The board once a judge's marks have been read out, from the lowest up to `mark`.
pub data Frame {
  mark: Mark,
  rows: List<Row>,
  top_tie_break: TieBreak?,   // What puts the first row above the second, if it isn't points.
  prospects: List<Prospect>,  // One for each entry.
  uncatchable: Size?,
}

// One judge's time on stage, which has a frame for each mark of the scale.
pub data Turn { ballot: Ballot, frames: List<Frame> }

pub data Show { opening: List<Row>, turns: List<Turn> }

pub spec fn total(ballots: [Ballot], entry: Int) -> Int {
  ballots.sum(ballot => ballot.marks.get(entry) else 0)
}

// What has been read out for an entry: the ballots before `slot`, and this one's marks up to
// `mark`.
pub spec fn read_out(ballots: [Ballot], slot: Int, mark: Int, entry: Int) -> Int {
  if slot < 0 or slot >= ballots.size { return 0 }
  given = ballots[slot].marks.get(entry) else 0
  total(ballots[..slot], entry) + if given <= mark { given } else { 0 }
}

// Every entry has exactly one row, and no row is above one with more points.
pub spec fn is_whole_board(contest: Contest, rows: [Row]) -> Bool {
  rows.size == contest.entries.size
    and rows.all(row => row.entry < contest.entries.size)
    and rows.all_distinct(row => row.entry)
    and rows.sorted((a, b) => a.points > b.points)
}

pub spec fn wins_outright(contest: Contest, winner: Int) -> Bool {
  every rival in 0..contest.entries.size {
    rival == winner or total(contest.ballots, rival) < total(contest.ballots, winner)
  }
}

// Reports whether the audience knows that an entry gets `given` once the judge has reached `mark`.
// It only learns that an entry was passed over when the top mark goes to another.
pub fn is_known(given: Mark, mark: Mark, top_mark: Mark) -> Bool {
  0 < given <= mark or mark == top_mark
}

fn card(contest: Contest, slot: Size, mark: Mark, entry: Size) -> board.Card {
  require slot < contest.ballots.size, entry < contest.entries.size
  claim result.sum() == read_out(contest.ballots, slot, mark, entry)
  claim result.size <= contest.ballots.size

  // Whatever is on the unread ballots, the entry ends within these bounds.
  claim result.sum() <= total(contest.ballots, entry)
  claim total(contest.ballots, entry)
    <= result.sum() + (contest.ballots.size - result.size) * contest.top_mark()

  given = contest.ballots[slot].marks[entry]
  known = if is_known(given, mark, contest.top_mark()) { slot + 1 } else { slot }
  contest.ballots[..known].map(ballot => ballot.marks[entry])
}

fn merits(contest: Contest, cards: [board.Card]) -> List<board.Merit> {
  List.filled_by(cards.size, entry => board.merit(contest.tie_rule, entry, cards[entry]))
}

fn frame(contest: Contest, slot: Size, mark: Mark) -> Frame {
  require slot < contest.ballots.size
  claim result.mark == mark and is_whole_board(contest, result.rows)
  claim every row in result.rows {
    row.points == read_out(contest.ballots, slot, mark, row.entry)
  }

  claim if result.uncatchable is some(winner) { wins_outright(contest, winner) }

  cards = List.filled_by(contest.entries.size, entry => card(contest, slot, mark, entry))
  prospects = cards.map(it => {
    decision.prospect(board.points(it), contest.ballots.size - it.size, contest.top_mark())
  })

  standings = merits(contest, cards)
  rows = board.rank(standings)
  top_tie_break =
    board.deciding_step(contest.tie_rule, standings[rows[0].entry], standings[rows[1].entry])
  Frame { mark, rows, top_tie_break, prospects, uncatchable: decision.uncatchable(prospects) }
}

fn turn(contest: Contest, slot: Size) -> Turn {
  require slot < contest.ballots.size
  claim result.ballot == contest.ballots[slot] and result.frames.size == contest.scale.size
  claim every step, it in result.frames { it == frame(contest, slot, contest.scale[step]) }

  frames = contest.scale.map(mark => frame(contest, slot, mark))
  Turn { ballot: contest.ballots[slot], frames }
}

// Reveals the contest's ballots in `order`, which lists the judge for each slot.
pub fn play(contest: Contest, order: [Size]) -> Show {
  // Every ballot is revealed once and unchanged, and in its slot if that's fixed.
  claim is_permutation(result.turns.map(it => it.ballot), contest.ballots)
  claim lineup.keeps_fixed_slots(result.turns.map(it => it.ballot))

  // Each turn has a frame for each mark, and each frame shows every entry in order of points.
  claim every it in result.turns {
    it.frames.size == contest.scale.size
      and every shown in it.frames { is_whole_board(contest, shown.rows) }
  }

  // The last frame has the contest's totals, whatever the order.
  claim every row in result.ending().rows { row.points == total(contest.ballots, row.entry) }

  // An entry that any frame calls uncatchable goes on to win, without needing the tie rule.
  claim every it in result.turns {
    every shown in it.frames {
      if shown.uncatchable is some(winner) { wins_outright(contest, winner) }
    }
  }

  arranged = lineup.arrange(contest, order)
  prove every entry: Int {
    total(arranged.ballots, entry) == total(contest.ballots, entry)
  }

  prove every entry in 0..contest.entries.size {
    read_out(arranged.ballots, contest.ballots.size - 1, contest.top_mark(), entry)
      == total(contest.ballots, entry)
  }

  opening = board.rank(merits(contest, List.filled(contest.entries.size, List<Mark>())))
  turns = List.filled_by(arranged.ballots.size, slot => turn(arranged, slot))
  Show { opening, turns }
}

// The board once the whole ballot has been read.
pub fn Turn.ending(self) -> read Frame { @frames[@frames.size - 1] }

pub fn Show.ending(self) -> read Frame { @turns[@turns.size - 1].ending() }

// Returns the entries in first place, of which there's more than one only if it's shared.
pub fn Frame.leaders(self) -> List<Size> {
  @rows.filter(row => row.place == 1).map(row => row.entry)
}

pub fn Frame.margin(self) -> Int { @rows[0].points - @rows[1].points }

pub fn Frame.points_awarded(self) -> Int { @rows.sum(row => row.points) }
