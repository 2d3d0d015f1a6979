// Why comparing an entry's worst case with its rivals' best cases tells just when it's safe.
part of rules

pub proof fn clinched_just_if_safe(
  contest: Contest,
  order: [Ballot],
  slot: Int,
  mark: Int,
  winner: Int,
) {
  require is_permutation(order, contest.ballots), 0 <= slot < order.size, mark >= 0

  spec now = scene(contest, order, slot, mark)
  claim now.is_clinched_by(winner) == now.is_safe_for(winner)

  prove every ballot in order { now.is_sound(ballot) } by {
    ballots_are_sound(contest, order, slot, mark, ballot)
  }

  if now.is_clinched_by(winner) {
    a_clinch_is_safe(now, winner)
  } else if 0 <= winner < now.entry_count {
    prove every rival in 0..now.entry_count {
      if rival != winner and now.best_case(rival) >= now.worst_case(winner) {
        not now.is_safe_for(winner)
      }
    } by {
      a_rival_in_reach_can_catch_up(now, winner, rival)
    }
  }
}

spec fn is_unread(given: Int, read_to: Int) -> Bool { given == 0 or given > read_to }

// Of a ballot's marks above `read_to`, the lowest is `low`. That's 0 if there are none.
spec fn is_lowest_unread(marks: [Mark], read_to: Int, low: Int) -> Bool {
  (every given in marks {
    if given > read_to { read_to < low <= given }
  }) and (low == 0 or (low > read_to and marks.any(it => it == low)))
}

// `own` lists different entries, and none of them has a mark.
spec fn spares(marks: [Mark], own: [Size]) -> Bool {
  own.all_distinct(it => it) and every entry in own { entry < marks.size and marks[entry] == 0 }
}

// The scene's top, bottom and lowest unread marks are true of the ballot, and it spares its own.
spec fn Scene.is_sound(self, ballot: Ballot) -> Bool {
  ballot.marks.size == @entry_count
    and @top_mark > 0
    and ballot.marks.any(it => it == @top_mark)
    and (every given in ballot.marks { given <= @top_mark })
    and is_lowest_unread(ballot.marks, 0, @bottom_mark)
    and is_lowest_unread(ballot.marks, @mark, @lowest_unread)
    and spares(ballot.marks, ballot.own)
}

// A ballot has as many zeros as own entries just if it marks every other entry.
proof fn zeros_are_own(marks: [Mark], own: [Size]) {
  require spares(marks, own)
  claim marks.count(it => it == 0) >= own.size
  claim (marks.count(it => it == 0) == own.size)
    == every entry, given in marks { given > 0 or own.any(it => it == entry) }

  if own.last() is some(last) {
    zeros_are_own(marks.with_item_at(last, 1), own[..own.size - 1])
  }
}

// The bound is a List's greatest size, since the recast ballots have to fit in one.
spec fn Scene.is_real(self) -> Bool {
  0 <= @slot < @ballots.size <= 1 << 48
    and @mark >= 0
    and every ballot in @ballots { @is_sound(ballot) }
}

proof fn ballots_are_sound(
  contest: Contest,
  order: [Ballot],
  slot: Int,
  mark: Int,
  ballot: Ballot,
) {
  require contest.ballots.has(ballot), mark >= 0
  claim scene(contest, order, slot, mark).is_sound(ballot)

  // The scale is the ballot's different marks, in rising order.
  prove contest.scale == ballot.marks.filter(it => it > 0).sorted().deduped()
  prove every given in ballot.marks { given == 0 or contest.scale.has(given) }
  prove every it in contest.scale { it > 0 and ballot.marks.has(it) }
  prove every high in 0..contest.scale.size {
    every low in 0..high { contest.scale[low] < contest.scale[high] }
  }

  prove spares(ballot.marks, ballot.own)
  prove is_lowest_unread(ballot.marks, 0, least_above(contest, 0))
  prove is_lowest_unread(ballot.marks, mark, least_above(contest, mark))
}

proof fn a_clinch_is_safe(now: Scene, winner: Int) {
  require now.is_real(), now.is_clinched_by(winner)
  claim now.is_safe_for(winner)

  prove every other: List<Ballot> {
    if now.could_be(other) { wins_outright(now.entry_count, other, winner) }
  } by {
    prove every entry in 0..now.entry_count {
      now.worst_case(entry) <= total(other, entry) <= now.best_case(entry)
    } by {
      total_is_in_reach(now, other, entry)
    }
  }
}

// However a judge casts the marks above `read_to`, an entry that's still waiting gets one in reach.
proof fn mark_is_in_reach(
  now: Scene,
  real: Ballot,
  cast: Ballot,
  read_to: Int,
  low: Int,
  entry: Int,
) {
  require now.is_sound(real),
    is_lowest_unread(real.marks, read_to, low),
    0 <= entry < now.entry_count
  require is_permutation(cast.marks, real.marks), every it in real.own { mark_for(cast, it) == 0 }
  claim if is_unread(mark_for(cast, entry), read_to) {
    least_from(real, entry, low) <= mark_for(cast, entry) <= most_from(real, entry, now.top_mark)
  }

  claim mark_for(cast, entry) <= now.top_mark

  zeros_are_own(cast.marks, real.own)
}

proof fn total_is_in_reach(now: Scene, other: [Ballot], entry: Int) {
  require now.is_real(), now.could_be(other), 0 <= entry < now.entry_count
  claim now.worst_case(entry) <= total(other, entry) <= now.best_case(entry)

  (earlier, later, unread) = (other[..now.slot], other[now.slot + 1..], now.ballots[now.slot + 1..])
  prove every at, it in unread {
    least_from(it, entry, now.bottom_mark)
      <= mark_for(later[at], entry)
      <= most_from(it, entry, now.top_mark)
  } by {
    mark_is_in_reach(now, it, later[at], 0, now.bottom_mark, entry)
  }

  prove now.least_from_later(entry) <= total(later, entry) <= now.most_from_later(entry)
  mark_is_in_reach(now, now.ballots[now.slot], other[now.slot], now.mark, now.lowest_unread, entry)
  prove total(earlier, entry) == total(now.ballots[..now.slot], entry)
}

// The judge could still give the entry any of their unread marks.
spec fn is_waiting(ballot: Ballot, read_to: Int, entry: Int) -> Bool {
  0 <= entry < ballot.marks.size
    and not is_own(ballot, entry)
    and is_unread(ballot.marks[entry], read_to)
}

// Gives `mark` to `entry` by trading with an entry that has it, if both are still waiting.
spec fn traded(ballot: Ballot, read_to: Int, entry: Int, mark: Int) -> Ballot {
  holder = range_list(0, ballot.marks.size).first_where(it => {
    is_waiting(ballot, read_to, it) and mark_for(ballot, it) == mark
  }) else return ballot

  if not is_waiting(ballot, read_to, entry) { return ballot }
  Ballot { ..ballot, marks: ballot.marks.swapped(entry, holder) }
}

// `cast` differs from `ballot` only in which of the waiting entries has which mark.
spec fn is_recasting(cast: Ballot, ballot: Ballot, read_to: Int) -> Bool {
  cast.own == ballot.own
    and cast.marks.size == ballot.marks.size
    and is_permutation(cast.marks, ballot.marks)
    and every entry, given in ballot.marks {
      if is_waiting(ballot, read_to, entry) {
        is_unread(cast.marks[entry], read_to)
      } else {
        cast.marks[entry] == given
      }
    }
}

proof fn trading(ballot: Ballot, read_to: Int, entry: Int, mark: Int) {
  spec cast = traded(ballot, read_to, entry, mark)
  claim is_recasting(cast, ballot, read_to)
  claim every holder, given in ballot.marks {
    if given == mark
        and is_waiting(ballot, read_to, holder)
        and is_waiting(ballot, read_to, entry) {
      mark_for(cast, entry) == mark
    }
  }

  claim every other, given in ballot.marks {
    other == entry or given == mark or mark_for(cast, other) == given
  }
}

// The ballot with its top mark for `rival` and the least for `winner`, as far as they're waiting.
spec fn Scene.recast(
  self,
  ballot: Ballot,
  read_to: Int,
  low: Int,
  winner: Int,
  rival: Int,
) -> Ballot {
  traded(
    traded(ballot, read_to, rival, @top_mark),
    read_to,
    winner,
    least_from(ballot, winner, low),
  )
}

proof fn recasting_does_its_worst(
  now: Scene,
  ballot: Ballot,
  read_to: Int,
  low: Int,
  winner: Int,
  rival: Int,
) {
  require now.is_sound(ballot), is_lowest_unread(ballot.marks, read_to, low), read_to >= 0
  require 0 <= winner < now.entry_count, 0 <= rival < now.entry_count, winner != rival

  spec cast = now.recast(ballot, read_to, low, winner, rival)
  claim is_recasting(cast, ballot, read_to)
  claim every entry in ballot.own { mark_for(cast, entry) == 0 }
  claim if is_unread(ballot.marks[winner], read_to) {
    mark_for(cast, winner) == least_from(ballot, winner, low)
  }

  claim if is_unread(ballot.marks[rival], read_to) and read_to < now.top_mark {
    mark_for(cast, rival) == most_from(ballot, rival, now.top_mark)
  }

  (half, least) = (traded(ballot, read_to, rival, now.top_mark), least_from(ballot, winner, low))
  trading(ballot, read_to, rival, now.top_mark)
  trading(half, read_to, winner, least)
  prove half.marks.count(it => it == 0) == ballot.marks.count(it => it == 0)
  zeros_are_own(half.marks, ballot.own)
  prove if is_waiting(ballot, read_to, winner) {
    any holder, given in half.marks { given == least and is_waiting(half, read_to, holder) }
  }
}

// The same ballots can give the rival its best case and the winner its worst.
proof fn a_rival_in_reach_can_catch_up(now: Scene, winner: Int, rival: Int) {
  require now.is_real(), 0 <= winner < now.entry_count, 0 <= rival < now.entry_count
  require winner != rival, now.best_case(rival) >= now.worst_case(winner)
  claim not now.is_safe_for(winner)

  (earlier, unread) = (now.ballots[..now.slot], now.ballots[now.slot + 1..])
  current = now.recast(now.ballots[now.slot], now.mark, now.lowest_unread, winner, rival)
  later = unread.map(it => now.recast(it, 0, now.bottom_mark, winner, rival))
  other = earlier + [current] + later
  recasting_does_its_worst(now, now.ballots[now.slot], now.mark, now.lowest_unread, winner, rival)
  prove every at, it in later {
    is_permutation(it.marks, unread[at].marks)
      and (every entry in unread[at].own { mark_for(it, entry) == 0 })
      and mark_for(it, winner) == least_from(unread[at], winner, now.bottom_mark)
      and mark_for(it, rival) == most_from(unread[at], rival, now.top_mark)
  } by {
    recasting_does_its_worst(now, unread[at], 0, now.bottom_mark, winner, rival)
  }

  prove total(other, winner) <= now.worst_case(winner)
  prove total(other, rival) >= now.best_case(rival)
  prove now.could_be(other)
}
