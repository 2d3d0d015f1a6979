// The rules of the show, in the terms that the claims use. Nothing here is built, and it calls none
// of the code that it judges.
part rules_proofs

import ./board { Row }
import ./contest { Ballot, Contest, Mark, TieBreak }
import ./stated_ties { Contender }

// A point in the show: the judges before `slot` have finished, and its own judge has read out their
// marks up to `mark`. The ballots are in the order that they're revealed.
pub spec data Scene {
  entry_count: Int,
  top_mark: Int,
  bottom_mark: Int,
  lowest_unread: Int,  // The next mark of this turn, or 0 if they've all been read out.
  tie_rule: [TieBreak],
  ballots: [Ballot],
  slot: Int,
  mark: Int,
}

pub spec fn scene(contest: Contest, ballots: [Ballot], slot: Int, mark: Int) -> Scene {
  top_mark = contest.scale[contest.scale.size - 1]
  Scene {
    entry_count: contest.entries.size,
    top_mark,
    bottom_mark: least_above(contest, 0),
    lowest_unread: least_above(contest, mark),
    tie_rule: contest.tie_rule,
    ballots,
    slot,
    mark,
  }
}

pub spec fn least_above(contest: Contest, mark: Int) -> Int {
  contest.scale.first_where(it => it > mark) else 0
}

pub spec fn mark_for(ballot: Ballot, entry: Int) -> Int { ballot.marks.get(entry) else 0 }

pub spec fn is_own(ballot: Ballot, entry: Int) -> Bool { ballot.own.any(it => it == entry) }

// The judge passes over only their own entries, so they have to mark all the others.
pub spec fn marks_all_others(ballot: Ballot) -> Bool {
  ballot.marks.count(mark => mark == 0) == ballot.own.size
}

// The most that a judge can give an entry, if `top` is the highest of their unread marks.
pub spec fn most_from(ballot: Ballot, entry: Int, top: Int) -> Int {
  if is_own(ballot, entry) { 0 } else { top }
}

// The least that a judge can give an entry, if `low` is the lowest of their unread marks.
pub spec fn least_from(ballot: Ballot, entry: Int, low: Int) -> Int {
  if marks_all_others(ballot) { most_from(ballot, entry, low) } else { 0 }
}

pub spec fn total(ballots: [Ballot], entry: Int) -> Int {
  ballots.sum(ballot => mark_for(ballot, entry))
}

pub spec fn wins_outright(entry_count: Int, ballots: [Ballot], winner: Int) -> Bool {
  0 <= winner < entry_count and every rival in 0..entry_count {
    rival == winner or total(ballots, rival) < total(ballots, winner)
  }
}

// The mark that this turn's judge has read out for an entry, or 0 if there's none yet.
pub spec fn Scene.heard_in_turn(self, entry: Int) -> Int {
  ballot = @ballots.get(@slot) else return 0
  if mark_for(ballot, entry) <= @mark { mark_for(ballot, entry) } else { 0 }
}

// All the points that have been read out for an entry.
pub spec fn Scene.points(self, entry: Int) -> Int {
  if @slot < 0 or @slot >= @ballots.size { return 0 }
  total(@ballots[..@slot], entry) + @heard_in_turn(entry)
}

pub spec fn Scene.contender(self, entry: Int) -> Contender {
  if @slot < 0 or @slot >= @ballots.size { return Contender { entry, marks: [] } }
  heard = @ballots[..@slot].map(ballot => mark_for(ballot, entry)) + [@heard_in_turn(entry)]
  Contender { entry, marks: heard.filter(mark => mark > 0) }
}

pub spec fn Scene.is_ahead(self, a: Int, b: Int) -> Bool {
  stated_ties.is_ahead(@tie_rule, @contender(a), @contender(b))
}

pub spec fn Scene.place(self, entry: Int) -> Int {
  1 + range_list(0, @entry_count).count(other => @is_ahead(other, entry))
}

// Every entry has one row, with the points that have been read out and the place that they earn. No
// row is above one that's ahead of it, and those that share a place are in the order they
// performed.
pub spec fn Scene.is_shown_by(self, rows: [Row]) -> Bool {
  rows.size == @entry_count
    and rows.all_distinct(row => row.entry)
    and (every row in rows {
      row.entry < @entry_count
        and row.points == @points(row.entry)
        and row.place == @place(row.entry)
    })
    and every low in 0..rows.size {
      every high in 0..low {
        not @is_ahead(rows[low].entry, rows[high].entry)
          and (rows[high].place, rows[high].entry) < (rows[low].place, rows[low].entry)
      }
    }
}

pub spec fn Scene.most_from_later(self, entry: Int) -> Int {
  if @slot < 0 or @slot >= @ballots.size { return 0 }
  @ballots[@slot + 1..].sum(ballot => most_from(ballot, entry, @top_mark))
}

pub spec fn Scene.least_from_later(self, entry: Int) -> Int {
  if @slot < 0 or @slot >= @ballots.size { return 0 }
  @ballots[@slot + 1..].sum(ballot => least_from(ballot, entry, @bottom_mark))
}

// What an entry would end with if it got every top mark that could still go to it.
pub spec fn Scene.best_case(self, entry: Int) -> Int {
  ballot = @ballots.get(@slot) else return 0
  is_waiting = @mark < @top_mark and @heard_in_turn(entry) == 0
  this_turn = if is_waiting { most_from(ballot, entry, @top_mark) } else { 0 }
  @points(entry) + this_turn + @most_from_later(entry)
}

// What an entry would end with if it got the least that it could from every judge.
pub spec fn Scene.worst_case(self, entry: Int) -> Int {
  ballot = @ballots.get(@slot) else return 0
  this_turn = if @heard_in_turn(entry) == 0 { least_from(ballot, entry, @lowest_unread) } else { 0 }
  @points(entry) + this_turn + @least_from_later(entry)
}

// The entry is bound to end with more than any rival can. This is how the code tells that it's
// safe.
pub spec fn Scene.is_clinched_by(self, winner: Int) -> Bool {
  0 <= winner < @entry_count and every rival in 0..@entry_count {
    rival == winner or @best_case(rival) < @worst_case(winner)
  }
}

// For all that the audience has heard, the judges could have cast `other`. Each of its ballots is
// sound, since it gives the same marks as the real one and none to the judge's own entries, but the
// unread ones can go to any of the rest.
pub spec fn Scene.could_be(self, other: [Ballot]) -> Bool {
  0 <= @slot < @ballots.size
    and other.size == @ballots.size
    and (every slot, ballot in other { is_permutation(ballot.marks, @ballots[slot].marks) })
    and (every slot, ballot in other {
      every entry in @ballots[slot].own { mark_for(ballot, entry) == 0 }
    })
    and (every slot in 0..@slot { other[slot].marks == @ballots[slot].marks })
    and every entry in 0..@entry_count {
      Scene { ..self, ballots: other }.heard_in_turn(entry) == @heard_in_turn(entry)
    }
}

// No way of casting the unread marks would let a rival pass the entry, or even draw level with it.
pub spec fn Scene.is_safe_for(self, winner: Int) -> Bool {
  every other: List<Ballot> {
    if @could_be(other) { wins_outright(@entry_count, other, winner) }
  }
}
