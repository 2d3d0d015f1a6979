// Checks each judge's paper against the settings, and makes a ballot of it.
part of contest_file

fn Checker.read_ballots(edit self, draft: Draft, settings: Settings) -> List<Ballot> {
  proved require are_settings_of(settings, draft)
  claim @problems.size >= old @problems.size and result.size == draft.papers.size
  claim if @problems.size == old @problems.size {
    every judge, it in result { is_ballot_of(it, draft.papers[judge], draft) }
  }

  var ballots = List<Ballot>()
  for done, paper in draft.papers {
    invariant ballots.size == done
    invariant if @problems.size == old @problems.size {
      every judge, it in ballots { is_ballot_of(it, draft.papers[judge], draft) }
    }

    own = @read_own(paper, settings.entry_ids)
    ballot = Ballot {
      judge: paper.judge.text,
      fixed_slot: @read_slot(paper, draft.papers.size, ballots),
      marks: @read_votes(paper, settings.marks, settings.entry_ids, own),
      own,
    }

    ballots.push(ballot)
  }

  ballots
}

fn Checker.read_slot(edit self, paper: Paper, judge_count: Size, earlier: [Ballot]) -> Size? {
  claim @problems.size >= old @problems.size
  claim if @problems.size == old @problems.size { result == slot_on(paper, judge_count) }

  if paper.slots.is_empty() { return none }
  value = try @only("slot", paper.slots)
  number = match value.text.lower_ascii() {
    "first" => some(1)
    "last" => some(judge_count)
    else => value.text.to_int()
  }

  if number is some(place) and 1 <= place <= judge_count {
    if earlier.first_where(ballot => ballot.fixed_slot == place - 1) is some(holder) {
      @report(value.line, "slot {place} is already fixed for {holder.judge}")
    }

    return place - 1
  }

  @report(value.line, "a slot is first, last or a number from 1 to {judge_count}")
  none
}

// Returns the entries that a judge may not vote for, in the order that they performed.
fn Checker.read_own(edit self, paper: Paper, entry_ids: Map<Text, Size>) -> List<Size> {
  claim @problems.size >= old @problems.size
  claim every at in result {
    any name in paper.own { entry_ids.get(name_key(name.text)) == at }
  }

  claim if @problems.size == old @problems.size {
    every name in paper.own {
      entry_ids.get(name_key(name.text)) is some(at) and result.has(at)
    }
  }

  judge = paper.judge.text
  var own = List<Size>()
  for value in paper.own {
    entry = entry_ids.get(name_key(value.text)) else {
      @report(value.line, "{judge} calls \"{value.text}\" their own, but it isn't an entry")
      continue
    }

    if own.has(entry) {
      @report(value.line, "{judge} calls \"{value.text}\" their own again")
    } else {
      own.push(entry)
    }
  }

  own.sorted()
}

// Returns the mark for each entry. A ballot has to give every one of `marks`, to different entries
// that aren't the judge's `own`.
fn Checker.read_votes(
  edit self,
  paper: Paper,
  marks: [Mark],
  entry_ids: Map<Text, Size>,
  own: [Size],
) -> List<Mark> {
  proved require every mark in marks { mark > 0 }
  claim @problems.size >= old @problems.size and result.size == entry_ids.size
  claim if @problems.size == old @problems.size {
    every mark: Mark { mark == 0 or result.count_of(mark) == marks.count_of(mark) }
  }

  claim if @problems.size == old @problems.size {
    result.count(mark => mark > 0) == paper.votes.size
  }

  claim if @problems.size == old @problems.size {
    every vote in paper.votes {
      entry_ids.get(name_key(vote.entry)) is some(at)
        and at < result.size
        and result[at] == vote.mark
    }
  }

  claim if @problems.size == old @problems.size {
    paper.votes.all_distinct(vote => name_key(vote.entry))
  }

  claim if @problems.size == old @problems.size {
    every vote in paper.votes {
      entry_ids.get(name_key(vote.entry)) is some(at) and not own.has(at)
    }
  }

  judge = paper.judge.text
  var given = List.filled(entry_ids.size, Mark(0)), unused = copy marks
  for done, vote in paper.votes {
    invariant every mark in unused { mark > 0 }
    invariant if @problems.size == old @problems.size {
      every mark: Mark {
        mark == 0 or given.count_of(mark) + unused.count_of(mark) == marks.count_of(mark)
      }
    }

    invariant if @problems.size == old @problems.size {
      every it in paper.votes[..done] {
        entry_ids.get(name_key(it.entry)) is some(at)
          and at < given.size
          and given[at] == it.mark
          and it.mark > 0
      }
    }

    invariant if @problems.size == old @problems.size {
      paper.votes[..done].all_distinct(it => name_key(it.entry))
    }

    if unused.find(vote.mark) is some(at) {
      _ = unused.remove(at)
    } else if marks.has(vote.mark) {
      @report(vote.line, "{judge} gives the mark {vote.mark} too often")
    } else {
      @report(vote.line, "{judge} gives the mark {vote.mark}, which isn't on the `points:` line")
    }

    entry = entry_ids.get(name_key(vote.entry)) else {
      @report(vote.line, "{judge} votes for \"{vote.entry}\", which isn't an entry")
      continue
    }

    if own.has(entry) {
      @report(vote.line, "{judge} votes for \"{vote.entry}\", which is their own entry")
    }

    if given[entry] != 0 {
      @report(vote.line, "{judge} votes for \"{vote.entry}\" again")
    }

    given[entry] = vote.mark
  }

  if not unused.is_empty() {
    missing = unused.map(mark => "{mark}").join(", ")
    @report(paper.judge.line, "{judge} hasn't given every mark. Missing: {missing}")
  }

  given
}
