// Why comparing an entry's worst case with its rivals' best cases tells just when it's safe.
part of rules

pub proof fn clinched_just_if_safe(
  contest: Contest,
  order: [Ballot],
  slot: Int,
  mark: Int,
  winner: Int,
) {
  require is_permutation(order, contest.ballots), 0 <= slot < order.size, mark >= 0

  spec now = scene(contest, order, slot, mark)
  claim now.is_clinched_by(winner) == now.is_safe_for(winner)

  prove every ballot in order { now.is_sound(ballot.marks) } by {
    ballots_are_sound(contest, order, slot, mark, ballot)
  }

  if now.is_clinched_by(winner) {
    a_clinch_is_safe(now, winner)
  } else if 0 <= winner < now.entry_count {
    prove every rival in 0..now.entry_count {
      if rival != winner and now.best_case(rival) >= now.worst_case(winner) {
        not now.is_safe_for(winner)
      }
    } by {
      a_rival_in_reach_can_catch_up(now, winner, rival)
    }
  }
}

spec fn is_unread(given: Int, read_to: Int) -> Bool { given == 0 or given > read_to }

// Of a ballot's marks that are unread once it's been read up to `read_to`, the lowest is `low`.
spec fn is_lowest_unread(marks: [Mark], read_to: Int, low: Int) -> Bool {
  every given in marks {
    if is_unread(given, read_to) {
      low <= given and is_unread(low, read_to) and marks.any(it => it == low)
    }
  }
}

// The scene's top, bottom and lowest unread marks are true of a ballot with these marks.
spec fn Scene.is_sound(self, marks: [Mark]) -> Bool {
  marks.size == @entry_count
    and @top_mark > 0
    and marks.any(it => it == @top_mark)
    and (every given in marks { given <= @top_mark })
    and is_lowest_unread(marks, 0, @bottom_mark)
    and is_lowest_unread(marks, @mark, @lowest_unread)
}

// The bound is a List's greatest size, since the recast ballots have to fit in one.
spec fn Scene.is_real(self) -> Bool {
  0 <= @slot < @ballots.size <= 1 << 48
    and @mark >= 0
    and every ballot in @ballots { @is_sound(ballot.marks) }
}

proof fn ballots_are_sound(
  contest: Contest,
  order: [Ballot],
  slot: Int,
  mark: Int,
  ballot: Ballot,
) {
  require contest.ballots.has(ballot), mark >= 0
  claim scene(contest, order, slot, mark).is_sound(ballot.marks)

  // The scale is the ballot's different marks, in rising order.
  prove contest.scale == ballot.marks.filter(it => it > 0).sorted().deduped()
  prove every given in ballot.marks { given == 0 or contest.scale.has(given) }
  prove every it in contest.scale { it > 0 and ballot.marks.has(it) }
  prove every high in 0..contest.scale.size {
    every low in 0..high { contest.scale[low] < contest.scale[high] }
  }

  prove is_lowest_unread(ballot.marks, 0, least_above(contest, 0))
  prove is_lowest_unread(ballot.marks, mark, least_above(contest, mark))
}

proof fn a_clinch_is_safe(now: Scene, winner: Int) {
  require now.is_real(), now.is_clinched_by(winner)
  claim now.is_safe_for(winner)

  prove every other: List<Ballot> {
    if now.could_be(other) { wins_outright(now.entry_count, other, winner) }
  } by {
    prove every entry in 0..now.entry_count {
      now.worst_case(entry) <= total(other, entry) <= now.best_case(entry)
    } by {
      total_is_in_reach(now, other, entry)
    }
  }
}

proof fn total_is_in_reach(now: Scene, other: [Ballot], entry: Int) {
  require now.is_real(), now.could_be(other), 0 <= entry < now.entry_count
  claim now.worst_case(entry) <= total(other, entry) <= now.best_case(entry)

  (earlier, unread) = (other[..now.slot], other[now.slot + 1..])
  sum_bounds(unread, it => mark_for(it, entry), now.bottom_mark, now.top_mark)
  prove total(earlier, entry) == total(now.ballots[..now.slot], entry)
}

// Gives `mark` to `entry` by trading two marks, if neither has been read out.
spec fn traded(marks: [Mark], read_to: Int, entry: Int, mark: Int) -> [Mark] {
  holder = marks.find_where(it => it == mark) else return marks
  may_trade =
    0 <= entry < marks.size and is_unread(marks[entry], read_to) and is_unread(mark, read_to)
  if may_trade { marks.swapped(entry, holder) } else { marks }
}

// The ballot with its top mark for `rival` and `low` for `winner`, as far as they're still unread.
spec fn Scene.recast(
  self,
  ballot: Ballot,
  read_to: Int,
  low: Int,
  winner: Int,
  rival: Int,
) -> Ballot {
  Ballot {
    ..ballot,
    marks: traded(traded(ballot.marks, read_to, rival, @top_mark), read_to, winner, low),
  }
}

proof fn recasting_does_its_worst(
  now: Scene,
  ballot: Ballot,
  read_to: Int,
  low: Int,
  winner: Int,
  rival: Int,
) {
  require now.is_sound(ballot.marks), is_lowest_unread(ballot.marks, read_to, low), read_to >= 0
  require 0 <= winner < now.entry_count, 0 <= rival < now.entry_count, winner != rival

  spec (was, marks) = (ballot.marks, now.recast(ballot, read_to, low, winner, rival).marks)
  claim is_permutation(marks, was) and marks.size == was.size
  claim every entry, given in was {
    if is_unread(given, read_to) { is_unread(marks[entry], read_to) } else { marks[entry] == given }
  }

  claim if is_unread(was[winner], read_to) { marks[winner] == low }
  claim if is_unread(was[rival], read_to) and read_to < now.top_mark {
    marks[rival] == now.top_mark
  }
}

// The same ballots can give the rival its best case and the winner its worst.
proof fn a_rival_in_reach_can_catch_up(now: Scene, winner: Int, rival: Int) {
  require now.is_real(), 0 <= winner < now.entry_count, 0 <= rival < now.entry_count
  require winner != rival, now.best_case(rival) >= now.worst_case(winner)
  claim not now.is_safe_for(winner)

  (earlier, unread) = (now.ballots[..now.slot], now.ballots[now.slot + 1..])
  current = now.recast(now.ballots[now.slot], now.mark, now.lowest_unread, winner, rival)
  later = unread.map(it => now.recast(it, 0, now.bottom_mark, winner, rival))
  other = earlier + [current] + later
  recasting_does_its_worst(now, now.ballots[now.slot], now.mark, now.lowest_unread, winner, rival)
  prove every at, it in later {
    is_permutation(it.marks, unread[at].marks)
      and mark_for(it, winner) == now.bottom_mark
      and mark_for(it, rival) == now.top_mark
  } by {
    recasting_does_its_worst(now, unread[at], 0, now.bottom_mark, winner, rival)
  }

  sum_bounds(later, it => mark_for(it, winner), now.bottom_mark, now.bottom_mark)
  sum_bounds(later, it => mark_for(it, rival), now.top_mark, now.top_mark)
  prove total(other, winner) == now.worst_case(winner)
  prove total(other, rival) >= now.best_case(rival)
  prove now.could_be(other)
}
