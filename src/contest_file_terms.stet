// The terms in which the claims say what a contest file means.
part of contest_file

// What follows `key:`, or nothing if it's another kind of line.
spec fn value_of(key: [u8], line: [u8]) -> [[u8]] {
  if line.size == 0 or line[0].is_digit() { return [] }
  (start, some(rest)) = line.cut(':') else return []
  if start.trim().lower_ascii() == key { [rest.trim()] } else { [] }
}

spec type Said = judge([u8]) | slot([u8]) | own([u8]) | vote(Int, [u8])

spec fn judge_or_vote(line: [u8]) -> [Said] {
  if line.size > 0 and line[0].is_digit() {
    (number, name) = line.cut(' ')
    return [:vote(value_of_digits(number, 10), name else [])]
  }

  value_of("judge", line).map(name => Said.judge(name))
}

spec fn judge_or_slot(line: [u8]) -> [Said] {
  value_of("judge", line).map(name => Said.judge(name))
    + value_of("slot", line).map(word => Said.slot(word))
}

spec fn judge_or_own(line: [u8]) -> [Said] {
  value_of("judge", line).map(name => Said.judge(name))
    + value_of("own", line).map(name => Said.own(name))
}

spec fn judge_and_votes(paper: Paper) -> [Said] {
  [Said.judge(paper.judge.text)] + paper.votes.map(vote => Said.vote(vote.mark, vote.entry))
}

spec fn judge_and_slots(paper: Paper) -> [Said] {
  [Said.judge(paper.judge.text)] + paper.slots.map(slot => Said.slot(slot.text))
}

spec fn judge_and_own(paper: Paper) -> [Said] {
  [Said.judge(paper.judge.text)] + paper.own.map(name => Said.own(name.text))
}

// The draft has what it had before, and then what the line says.
spec fn has_gained(draft: Draft, before: Draft, line: [u8]) -> Bool {
  draft.points.map(it => it.text) == before.points.map(it => it.text) + value_of("points", line)
    and draft.entries.map(it => it.text)
      == before.entries.map(it => it.text) + value_of("entry", line)
    and draft.papers.flat_map(judge_and_votes)
      == before.papers.flat_map(judge_and_votes) + judge_or_vote(line)
    and draft.papers.flat_map(judge_and_slots)
      == before.papers.flat_map(judge_and_slots) + judge_or_slot(line)
    and draft.papers.flat_map(judge_and_own)
      == before.papers.flat_map(judge_and_own) + judge_or_own(line)
}

// The draft has the file's points and entries, and each of its judges with the votes, the slot and
// the own entries that are written below them.
spec fn is_draft_of(draft: Draft, lines: [Line]) -> Bool {
  draft.points.map(it => it.text) == lines.flat_map(it => value_of("points", it.text))
    and draft.entries.map(it => it.text) == lines.flat_map(it => value_of("entry", it.text))
    and draft.papers.flat_map(judge_and_votes) == lines.flat_map(it => judge_or_vote(it.text))
    and draft.papers.flat_map(judge_and_slots) == lines.flat_map(it => judge_or_slot(it.text))
    and draft.papers.flat_map(judge_and_own) == lines.flat_map(it => judge_or_own(it.text))
}

// The numbers on a `points:` line.
spec fn marks_on(points: Value) -> [Int] {
  points.text.bytes.replace(",", " ").word_list().map(word => value_of_digits(word, 10))
}

// The marks are those on the one `points:` line, and each entry can be found by its name.
spec fn are_settings_of(settings: Settings, draft: Draft) -> Bool {
  draft.points.size == 1
    and settings.marks == marks_on(draft.points[0])
    and (every mark in settings.marks { mark > 0 })
    and settings.entry_ids.size == draft.entries.size
    and every key, at in settings.entry_ids {
      at < draft.entries.size and name_key(draft.entries[at].text) == key
    }
}

// The ballot has just what's written on the paper, and the paper is sound.
spec fn is_ballot_of(ballot: Ballot, paper: Paper, draft: Draft) -> Bool {
  ballot.judge == paper.judge.text
    and draft.points.size == 1
    and gives_just(ballot.marks, marks_on(draft.points[0]))
    and has_just_votes(ballot.marks, paper.votes, draft.entries)
    and ballot.fixed_slot == slot_on(paper, draft.papers.size)
    and has_just_own(ballot.own, paper.own, draft.entries)
    and spares_own(paper)
}

// The ballot gives each of `marks` as often as it's listed, and gives nothing else.
spec fn gives_just(given: [Mark], marks: [Int]) -> Bool {
  every mark: Mark { mark == 0 or given.count_of(mark) == marks.count_of(mark) }
}

// Each vote went to the entry that it names, no two name the same one, and there are no others.
spec fn has_just_votes(given: [Mark], votes: [Vote], entries: [Value]) -> Bool {
  given.size == entries.size
    and given.count(mark => mark > 0) == votes.size
    and votes.all_distinct(vote => name_key(vote.entry))
    and every vote in votes {
      any at, entry in entries {
        name_key(entry.text) == name_key(vote.entry) and given[at] == vote.mark
      }
    }
}

// Each `own:` line names one of the entries in `own`, and each of those is named by one.
spec fn has_just_own(own: [Size], names: [Value], entries: [Value]) -> Bool {
  (every name in names {
    any at in own { is_named(entries, at, name) }
  })
    and every at in own {
      any name in names { is_named(entries, at, name) }
    }
}

spec fn is_named(entries: [Value], at: Int, name: Value) -> Bool {
  0 <= at < entries.size and name_key(entries[at].text) == name_key(name.text)
}

// No vote on the paper is for a name that's on one of its `own:` lines.
spec fn spares_own(paper: Paper) -> Bool {
  every vote in paper.votes {
    every name in paper.own { name_key(vote.entry) != name_key(name.text) }
  }
}

// The slot that a paper asks for, counting from 0.
spec fn slot_on(paper: Paper, judge_count: Int) -> Int? {
  word = (try paper.slots.first()).text.bytes.lower_ascii()
  if word == "first" { return 0 }
  if word == "last" { return judge_count - 1 }
  (try parsed_int(paper.slots[0].text)) - 1
}
