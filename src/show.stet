// Works out the board after every mark. The script and the animation are both made from this.
import ./board { Row }
import ./contest { Ballot, Contest, Mark, TieBreak }
import ./decision { Prospect, Unread }
import ./lineup
import ./rules { Scene, scene, total }

// The board once a judge's marks have been read out, from the lowest up to `mark`.
pub data Frame {
  mark: Mark,
  rows: List<Row>,
  top_tie_break: TieBreak?,   // What puts the first row above the second, if it isn't points.
  prospects: List<Prospect>,  // One for each entry.
  uncatchable: Size?,
}

// One judge's time on stage, which has a frame for each mark of the scale.
pub data Turn { ballot: Ballot, frames: List<Frame> }

pub data Show { opening: List<Row>, turns: List<Turn> }

// The frame calls an entry uncatchable just if it would win however the unread marks were cast.
pub spec fn is_called_right(now: Scene, uncatchable: Size?) -> Bool {
  match uncatchable {
    some(winner) => now.is_safe_for(winner)
    none => every entry in 0..now.entry_count { not now.is_safe_for(entry) }
  }
}

// Reports whether the audience knows that an entry gets `given` once the judge has reached `mark`.
// It only learns that an entry was passed over when the top mark goes to another.
fn is_known(given: Mark, mark: Mark, top_mark: Mark) -> Bool {
  0 < given <= mark or mark >= top_mark
}

// Reports whether the judge could still give the entry a mark, for all that the audience knows once
// the ballot has been read up to `mark`.
pub fn awaits_mark(ballot: Ballot, entry: Size, mark: Mark, top_mark: Mark) -> Bool {
  not is_known(ballot.marks[entry], mark, top_mark) and not ballot.own.has(entry)
}

fn marks_so_far(contest: Contest, slot: Size, mark: Mark, entry: Size) -> board.MarksSoFar {
  require slot < contest.ballots.size, entry < contest.entries.size
  spec now = scene(contest, contest.ballots, slot, mark)
  claim result.sum() == now.points(entry)
  claim board.contender(entry, result) == now.contender(entry)

  given = contest.ballots[slot].marks[entry]
  known = if is_known(given, mark, contest.top_mark()) { slot + 1 } else { slot }
  contest.ballots[..known].map(ballot => ballot.marks[entry])
}

// `later` is the entry's prospect if this turn has nothing more for it.
fn prospect(contest: Contest, slot: Size, mark: Mark, entry: Size, later: Prospect) -> Prospect {
  require slot < contest.ballots.size, entry < contest.entries.size
  spec now = scene(contest, contest.ballots, slot, mark)
  claim if later.at_worst == now.points(entry) + now.least_from_later(entry) {
    result.at_worst == now.worst_case(entry)
  }

  claim if later.at_best == now.points(entry) + now.most_from_later(entry) {
    result.at_best == now.best_case(entry)
  }

  ballot = contest.ballots[slot]
  if not awaits_mark(ballot, entry, mark, contest.top_mark()) { return later }
  later.awaiting(contest.lowest_unread(ballot, mark), contest.top_mark())
}

fn merits(contest: Contest, so_far: [board.MarksSoFar]) -> List<board.Merit> {
  claim result.size == so_far.size
  claim every entry, it in result {
    it.0 == so_far[entry].sum()
      and board.is_merit_of(it, contest.tie_rule, board.contender(entry, so_far[entry]))
  }

  List.filled_by(so_far.size, entry => board.merit(contest.tie_rule, entry, so_far[entry]))
}

proof fn merits_follow_the_rule(now: Scene, standings: [board.Merit]) {
  require standings.size == now.entry_count
  require every entry, it in standings { board.is_merit_of(it, now.tie_rule, now.contender(entry)) }
  claim every a in 0..standings.size {
    every b in 0..standings.size { (standings[a] > standings[b]) == now.is_ahead(a, b) }
  }

  claim every entry, it in standings {
    now.place(entry) == 1 + standings.count(other => other > it)
  }

  prove every a in 0..standings.size {
    every b in 0..standings.size { (standings[a] > standings[b]) == now.is_ahead(a, b) }
  } by {
    board.merits_compare(
      now.tie_rule,
      standings[a],
      now.contender(a),
      standings[b],
      now.contender(b),
    )
  }
}

fn frame(contest: Contest, slot: Size, mark: Mark) -> Frame {
  require slot < contest.ballots.size
  spec now = scene(contest, contest.ballots, slot, mark)
  claim result.mark == mark
  claim now.is_shown_by(result.rows)
  claim is_called_right(now, result.uncatchable)
  claim if result.uncatchable is some(winner) {
    rules.wins_outright(contest.entries.size, contest.ballots, winner)
  }

  so_far = List.filled_by(contest.entries.size, entry => marks_so_far(contest, slot, mark, entry))
  standings = merits(contest, so_far)
  proof merits_follow_the_rule(now, standings)
  rows = board.rank(standings)
  prove now.is_shown_by(rows)
  top_tie_break =
    board.deciding_step(contest.tie_rule, standings[rows[0].entry], standings[rows[1].entry])

  unread = Unread(contest, slot + 1)
  prove every entry in 0..contest.entries.size {
    unread.least(entry) == now.least_from_later(entry)
      and unread.most(entry) == now.most_from_later(entry)
  }

  prospects = List.filled_by(so_far.size, entry => {
    prospect(contest, slot, mark, entry, unread.prospect(entry, board.points(so_far[entry])))
  })

  uncatchable = decision.uncatchable(prospects)
  prove every entry, it in prospects {
    it.at_worst == now.worst_case(entry) and it.at_best == now.best_case(entry)
  }

  prove every entry in 0..contest.entries.size {
    decision.is_out_of_reach(prospects, entry) == now.is_clinched_by(entry)
  }

  prove every entry in 0..contest.entries.size {
    now.is_clinched_by(entry) == now.is_safe_for(entry)
  } by {
    rules.clinched_just_if_safe(contest, contest.ballots, slot, mark, entry)
  }

  // The real ballots are one way of casting the unread marks, so a safe entry does win.
  prove now.could_be(contest.ballots)
  Frame { mark, rows, top_tie_break, prospects, uncatchable }
}

fn opening_board(contest: Contest) -> List<Row> {
  spec now = scene(contest, contest.ballots, 0, 0)
  claim now.is_shown_by(result)

  standings = merits(contest, List.filled(contest.entries.size, List<Mark>()))
  proof merits_follow_the_rule(now, standings)
  board.rank(standings)
}

fn turn(contest: Contest, slot: Size) -> Turn {
  require slot < contest.ballots.size
  claim result.ballot == contest.ballots[slot] and result.frames.size == contest.scale.size
  claim every step, it in result.frames { it == frame(contest, slot, contest.scale[step]) }

  frames = contest.scale.map(mark => frame(contest, slot, mark))
  Turn { ballot: contest.ballots[slot], frames }
}

// Reveals the contest's ballots in `order`, which lists the judge for each slot.
pub fn play(contest: Contest, order: [Size]) -> Show {
  spec revealed = result.turns.map(it => it.ballot)

  // Every ballot is revealed once and unchanged, and in its slot if that's fixed.
  claim is_permutation(revealed, contest.ballots)
  claim lineup.keeps_fixed_slots(revealed)

  // Each turn has a frame for each of the scale's marks, in order.
  claim every it in result.turns { it.frames.size == contest.scale.size }
  claim every it in result.turns { it.frames.map(shown => shown.mark) == contest.scale }

  // The opening board and every frame have each entry once, with the points that have been read out
  // so far, and the order and the places that those and the tie rule give.
  claim scene(contest, revealed, 0, 0).is_shown_by(result.opening)
  claim every slot, it in result.turns {
    every shown in it.frames {
      scene(contest, revealed, slot, shown.mark).is_shown_by(shown.rows)
    }
  }

  // The last frame has the contest's totals, whatever the order.
  claim every row in result.ending().rows { row.points == total(contest.ballots, row.entry) }

  // A frame calls an entry uncatchable just if it would win however the unread marks were cast.
  claim every slot, it in result.turns {
    every shown in it.frames {
      is_called_right(scene(contest, revealed, slot, shown.mark), shown.uncatchable)
    }
  }

  // That entry does win, without needing the tie rule.
  claim every it in result.turns {
    every shown in it.frames {
      if shown.uncatchable is some(winner) {
        rules.wins_outright(contest.entries.size, contest.ballots, winner)
      }
    }
  }

  arranged = lineup.arrange(contest, order)
  prove every entry: Int {
    total(arranged.ballots, entry) == total(contest.ballots, entry)
  }

  prove every entry in 0..contest.entries.size {
    scene(arranged, arranged.ballots, contest.ballots.size - 1, contest.top_mark()).points(entry)
      == total(contest.ballots, entry)
  }

  opening = opening_board(arranged)
  turns = List.filled_by(arranged.ballots.size, slot => turn(arranged, slot))
  prove turns.map(it => it.ballot) == arranged.ballots

  Show { opening, turns }
}

// The board once the whole ballot has been read.
pub fn Turn.ending(self) -> read Frame { @frames[@frames.size - 1] }

pub fn Show.ending(self) -> read Frame { @turns[@turns.size - 1].ending() }

// Returns the entries in first place, of which there's more than one only if it's shared.
pub fn Frame.leaders(self) -> List<Size> {
  @rows.filter(row => row.place == 1).map(row => row.entry)
}

pub fn Frame.margin(self) -> Int { @rows[0].points - @rows[1].points }

pub fn Frame.points_awarded(self) -> Int { @rows.sum(row => row.points) }
