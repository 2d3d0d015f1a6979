// Reads a contest file, and checks its ballots. README.md describes the format.
part contest_file_terms

import ./contest { Ballot, Contest, Mark, TieBreak, listed }
import ./contest_line { Keyword, Line, tidy_lines }
import ./name_matching { name_key }

// The line is none if the problem is that something is missing from the file.
pub data Problem { line: Size?, message: Text }

// Holds all that's wrong, so that the host can mend it in one go.
pub data Rejected { problems: List<Problem> }

// What follows a keyword's colon.
data Value { line: Size, text: Text }

data Vote { line: Size, mark: Mark, entry: Text }

// A ballot as it was written, before it's checked.
data Paper { judge: Value, slots: List<Value> = [], own: List<Value> = [], votes: List<Vote> = [] }

// The file's lines, sorted by kind.
data Draft {
  titles: List<Value> = [],
  points: List<Value> = [],
  ties: List<Value> = [],
  entries: List<Value> = [],
  papers: List<Paper> = [],
}

type Checker { problems: List<Problem> = [] }

pub fn parse(source: Str) -> Contest {
  spec written = read_lines(tidy_lines(source)).0

  // No entry, judge, slot, own entry or vote in the file was lost, so each judge has a ballot.
  claim if succeeds { is_draft_of(written, tidy_lines(source)) }
  claim if succeeds { result.entries == written.entries.map(entry => entry.text) }
  claim if succeeds {
    result.ballots.map(it => it.judge) == written.papers.map(it => it.judge.text)
  }

  // No judge has two ballots under names that match.
  claim if succeeds { result.ballots.all_distinct(it => name_key(it.judge)) }

  // Each ballot gives just the marks on the `points:` line, and just as its judge wrote them.
  claim if succeeds {
    written.points.size == 1
      and every ballot in result.ballots { gives_just(ballot.marks, marks_on(written.points[0])) }
  }

  claim if succeeds {
    result.ballots.size == written.papers.size and every judge, ballot in result.ballots {
      has_just_votes(ballot.marks, written.papers[judge].votes, written.entries)
    }
  }

  // A judge's slot is fixed just if they asked for one, and it's the one that they asked for.
  claim if succeeds {
    every judge, ballot in result.ballots {
      ballot.fixed_slot == slot_on(written.papers[judge], written.papers.size)
    }
  }

  // A judge's own entries are just those that their `own:` lines name, and they get no points.
  claim if succeeds {
    every judge, ballot in result.ballots {
      has_just_own(ballot.own, written.papers[judge].own, written.entries)
        and every entry in ballot.own { ballot.marks.get(entry) == 0 }
    }
  }

  // A file with a vote for the judge's own entry is refused, and not just stripped of that vote.
  claim if succeeds {
    every paper in written.papers { spares_own(paper) }
  }

  lines = tidy_lines(source)
  (draft, so_far) = read_lines(lines)
  var checker = copy so_far
  checker.refuse_set_apart(lines, draft.papers)
  settings = checker.read_settings(draft)

  // Ballots are checked against the points and the entries, so a mistake in those would be
  // reported again for every judge.
  checker.stop_if_any_problem()
  ballots = checker.read_ballots(draft, settings)
  checker.stop_if_any_problem()

  var scale = settings.marks.sorted()
  scale.dedup()
  Contest {
    title: settings.title else panic("a missing title was reported"),
    entries: draft.entries.map(entry => entry.text),
    scale,
    passed_over: draft.entries.size - settings.marks.size,
    tie_rule: settings.tie_rule,
    ballots,
  }
}

fn Checker.report(edit self, line: Size?, take message: Text) {
  @problems.push(Problem { line, message })
}

fn Checker.stop_if_any_problem(self) {
  if @problems.is_empty() { return }
  fail Rejected { problems: @problems.sorted_by(problem => problem.line else 0) }
}

fn read_lines(lines: [Line]) -> (Draft, Checker) {
  claim if result.1.problems.is_empty() { is_draft_of(result.0, lines) }

  var draft = Draft {}, checker = Checker {}
  for line in lines { checker.read_line(edit draft, line) }

  (draft, checker)
}

fn Checker.read_line(edit self, edit draft: Draft, line: Line) {
  claim @problems.size >= old @problems.size
  claim if @problems.size == old @problems.size {
    draft.points.map(it => it.text)
        == (old draft).points.map(it => it.text) + value_of("points", line.text)
      and draft.entries.map(it => it.text)
        == (old draft).entries.map(it => it.text) + value_of("entry", line.text)
      and draft.papers.flat_map(judge_and_votes)
        == (old draft).papers.flat_map(judge_and_votes) + judge_or_vote(line.text)
      and draft.papers.flat_map(judge_and_slots)
        == (old draft).papers.flat_map(judge_and_slots) + judge_or_slot(line.text)
      and draft.papers.flat_map(judge_and_own)
        == (old draft).papers.flat_map(judge_and_own) + judge_or_own(line.text)
  }

  if line.text.char_list().any(c => Int(c) < 0x20 or 0x7f <= Int(c) <= 0x9f) {
    return @report(line.number, "the line has a control character")
  }

  match line.kind {
    :blank => {}
    :vote => @add_vote(edit draft, line.number, line.text)
    :keyword(keyword) => @add_value(edit draft, line.number, line.text, keyword)
    :unknown => @add_value(edit draft, line.number, line.text, none)
  }
}

fn Checker.add_vote(edit self, edit draft: Draft, line: Size, text: Str) {
  edit paper = draft.papers.last() else return @report(line, "a vote needs a `judge:` above it")
  (number, some(entry)) = text.cut(' ') else return @report(line, "the vote names no entry")
  mark = @read_mark(line, number) else return
  paper.votes.push(Vote { line, mark, entry })
}

fn Checker.add_value(edit self, edit draft: Draft, line: Size, text: Str, keyword: Keyword?) {
  (key, some(rest)) =
    text.cut(':') else return @report(line, "expected a line such as `entry: NAME` or `12 NAME`")
  value = Value { line, text: rest.trim() }
  if value.text.is_empty() { return @report(line, "there's nothing after `{key}:`") }
  known = keyword else return @report(
    line,
    "`{key}:` isn't one of {listed(Keyword.all.map(it => Text(it.name)))}",
  )

  match known {
    :title => draft.titles.push(value)
    :points => draft.points.push(value)
    :ties => draft.ties.push(value)
    :entry => draft.entries.push(value)
    :judge => draft.papers.push(Paper { judge: value })
    :slot => {
      edit paper = draft.papers.last() else return @report(line, "a slot needs a `judge:` above it")
      paper.slots.push(value)
    }
    :own => {
      edit paper = draft.papers.last() else return @report(line, "`own:` needs a `judge:` above it")
      paper.own.push(value)
    }
  }
}

// An `own:` or `slot:` line belongs to the judge above it. But with a blank line before it and the
// next judge right after, it looks like theirs.
fn Checker.refuse_set_apart(edit self, lines: [Line], papers: [Paper]) {
  claim @problems.size >= old @problems.size

  for at, line in lines {
    if line.kind is not :keyword(:judge) { continue }
    gap = lines[..at].find_last_where(it => not it.is_about_a_judge()) else continue
    if lines[gap].kind is not :blank { continue }
    for stray in lines[gap + 1..at] {
      above = papers.last_where(paper => paper.judge.line < stray.number) else continue
      advice = "put it below the `judge:` line that it's for"
      @report(stray.number, "this is set apart from {above.judge.text}'s ballot: {advice}")
    }
  }
}

// Returns the value of a line that there has to be exactly one of.
fn Checker.only(edit self, key: Str, values: [Value]) -> Value? {
  if values.is_empty() { @report(none, "there's no `{key}:` line") }
  if values.get(1) is some(second) { @report(second.line, "there's already a `{key}:` line") }
  values.first()
}

// What the file says apart from its ballots.
data Settings {
  title: Text?,
  marks: List<Mark>,  // The marks that every judge has to give, with any repeats.
  tie_rule: List<TieBreak>,
  entry_ids: Map<Text, Size>,  // Each entry's position, by its name's key.
}

// It also checks that there are enough entries and judges, and that their names are distinct.
fn Checker.read_settings(edit self, draft: Draft) -> Settings {
  claim @problems.size >= old @problems.size
  claim if @problems.size == old @problems.size {
    are_settings_of(result, draft) and draft.papers.all_distinct(it => name_key(it.judge.text))
  }

  title = @only("title", draft.titles)
  marks = @read_marks(@only("points", draft.points))
  tie_rule = @read_tie_rule(@only("ties", draft.ties))
  entry_ids = @index_names("entry", draft.entries)
  _ = @index_names("judge", draft.papers.map(paper => paper.judge))
  if draft.entries.size < 2 { @report(none, "a contest needs at least two `entry:` lines") }
  if draft.papers.is_empty() { @report(none, "there's no `judge:` line") }
  if marks.size > draft.entries.size {
    @report(draft.points[0].line, "there are more marks than entries")
  }

  Settings { title: title?.text, marks, tie_rule, entry_ids }
}

fn Checker.read_mark(edit self, line: Size, word: Str) -> Mark? {
  if word.to_u64() is some(number) and Mark.of(number) is some(mark) and mark > 0 { return mark }
  @report(line, "\"{word}\" isn't a whole number of points from 1 to {Mark.max_value()}")
  none
}

fn Checker.read_marks(edit self, points: Value?) -> List<Mark> {
  claim @problems.size >= old @problems.size
  claim every mark in result { mark > 0 }
  claim if @problems.size == old @problems.size and points is some(value) {
    result == marks_on(value)
  }

  value = points else return []
  words = value.text.replace(",", " ")
  if words.is_blank() { @report(value.line, "there are no marks") }
  words.words().filter_map(word => @read_mark(value.line, word))
}

fn Checker.read_tie_rule(edit self, ties: Value?) -> List<TieBreak> {
  value = ties else return []
  var rule = List<TieBreak>()
  for words in value.text.split(',') {
    step = TieBreak.all.first_where(known => known.words.equals_no_case_ascii(words.trim())) else {
      known = TieBreak.all.map(step => step.words).join(", ")
      @report(value.line, "\"{words.trim()}\" isn't a way to break ties. They are: {known}")
      return []
    }

    rule.push(step)
  }

  if rule.find_where(step => step.is_final) != rule.size - 1 {
    endings = TieBreak.all.filter(step => step.is_final).map(step => step.words).join(", ")
    @report(value.line, "the tie rule needs exactly one of these, at its end: {endings}")
  }

  rule
}

// Returns each name's position, by its key.
fn Checker.index_names(edit self, kind: Str, names: [Value]) -> Map<Text, Size> {
  claim @problems.size >= old @problems.size
  claim if @problems.size == old @problems.size { result.size == names.size }
  claim if @problems.size == old @problems.size { names.all_distinct(it => name_key(it.text)) }
  claim every key, at in result { at < names.size and name_key(names[at].text) == key }

  var positions = Map<Text, Size>()
  for position, name in names {
    // Until a repeat is reported, each name so far has added a key of its own.
    invariant if @problems.size == old @problems.size {
      positions.size == position
        and every at in 0..position { positions.get(name_key(names[at].text)) == at }
    }

    key = name_key(name.text)
    if positions.get(key) is some(first) {
      @report(name.line, "the {kind} \"{name.text}\" is already on line {names[first].line}")
    } else {
      positions[key] = position
    }
  }

  positions
}

fn Checker.read_ballots(edit self, draft: Draft, settings: Settings) -> List<Ballot> {
  proved require are_settings_of(settings, draft)
  claim @problems.size >= old @problems.size and result.size == draft.papers.size
  claim if @problems.size == old @problems.size {
    every judge, it in result { is_ballot_of(it, draft.papers[judge], draft) }
  }

  var ballots = List<Ballot>()
  for done, paper in draft.papers {
    invariant ballots.size == done
    invariant if @problems.size == old @problems.size {
      every judge, it in ballots { is_ballot_of(it, draft.papers[judge], draft) }
    }

    own = @read_own(paper, settings.entry_ids)
    ballot = Ballot {
      judge: paper.judge.text,
      fixed_slot: @read_slot(paper, draft.papers.size, ballots),
      marks: @read_votes(paper, settings.marks, settings.entry_ids, own),
      own,
    }

    ballots.push(ballot)
  }

  ballots
}

fn Checker.read_slot(edit self, paper: Paper, judge_count: Size, earlier: [Ballot]) -> Size? {
  claim @problems.size >= old @problems.size
  claim if @problems.size == old @problems.size { result == slot_on(paper, judge_count) }

  if paper.slots.is_empty() { return none }
  value = try @only("slot", paper.slots)
  number = match value.text.lower_ascii() {
    "first" => some(1)
    "last" => some(judge_count)
    else => value.text.to_int()
  }

  if number is some(place) and 1 <= place <= judge_count {
    if earlier.first_where(ballot => ballot.fixed_slot == place - 1) is some(holder) {
      @report(value.line, "slot {place} is already fixed for {holder.judge}")
    }

    return place - 1
  }

  @report(value.line, "a slot is first, last or a number from 1 to {judge_count}")
  none
}

// Returns the entries that a judge may not vote for, in the order that they performed.
fn Checker.read_own(edit self, paper: Paper, entry_ids: Map<Text, Size>) -> List<Size> {
  claim @problems.size >= old @problems.size
  claim every at in result {
    any name in paper.own { entry_ids.get(name_key(name.text)) == at }
  }

  claim if @problems.size == old @problems.size {
    every name in paper.own {
      entry_ids.get(name_key(name.text)) is some(at) and result.has(at)
    }
  }

  judge = paper.judge.text
  var own = List<Size>()
  for value in paper.own {
    entry = entry_ids.get(name_key(value.text)) else {
      @report(value.line, "{judge} calls \"{value.text}\" their own, but it isn't an entry")
      continue
    }

    if own.has(entry) {
      @report(value.line, "{judge} calls \"{value.text}\" their own again")
    } else {
      own.push(entry)
    }
  }

  own.sorted()
}

// Returns the mark for each entry. A ballot has to give every one of `marks`, to different entries
// that aren't the judge's `own`.
fn Checker.read_votes(
  edit self,
  paper: Paper,
  marks: [Mark],
  entry_ids: Map<Text, Size>,
  own: [Size],
) -> List<Mark> {
  proved require every mark in marks { mark > 0 }
  claim @problems.size >= old @problems.size and result.size == entry_ids.size
  claim if @problems.size == old @problems.size {
    every mark: Mark { mark == 0 or result.count_of(mark) == marks.count_of(mark) }
  }

  claim if @problems.size == old @problems.size {
    result.count(mark => mark > 0) == paper.votes.size
  }

  claim if @problems.size == old @problems.size {
    every vote in paper.votes {
      entry_ids.get(name_key(vote.entry)) is some(at)
        and at < result.size
        and result[at] == vote.mark
    }
  }

  claim if @problems.size == old @problems.size {
    paper.votes.all_distinct(vote => name_key(vote.entry))
  }

  claim if @problems.size == old @problems.size {
    every vote in paper.votes {
      entry_ids.get(name_key(vote.entry)) is some(at) and not own.has(at)
    }
  }

  judge = paper.judge.text
  var given = List.filled(entry_ids.size, Mark(0)), unused = copy marks
  for done, vote in paper.votes {
    invariant every mark in unused { mark > 0 }
    invariant if @problems.size == old @problems.size {
      every mark: Mark {
        mark == 0 or given.count_of(mark) + unused.count_of(mark) == marks.count_of(mark)
      }
    }

    invariant if @problems.size == old @problems.size {
      every it in paper.votes[..done] {
        entry_ids.get(name_key(it.entry)) is some(at)
          and at < given.size
          and given[at] == it.mark
          and it.mark > 0
      }
    }

    invariant if @problems.size == old @problems.size {
      paper.votes[..done].all_distinct(it => name_key(it.entry))
    }

    if unused.find(vote.mark) is some(at) {
      _ = unused.remove(at)
    } else if marks.has(vote.mark) {
      @report(vote.line, "{judge} gives the mark {vote.mark} too often")
    } else {
      @report(vote.line, "{judge} gives the mark {vote.mark}, which isn't on the `points:` line")
    }

    entry = entry_ids.get(name_key(vote.entry)) else {
      @report(vote.line, "{judge} votes for \"{vote.entry}\", which isn't an entry")
      continue
    }

    if own.has(entry) {
      @report(vote.line, "{judge} votes for \"{vote.entry}\", which is their own entry")
    }

    if given[entry] != 0 {
      @report(vote.line, "{judge} votes for \"{vote.entry}\" again")
    }

    given[entry] = vote.mark
  }

  if not unused.is_empty() {
    missing = unused.map(mark => "{mark}").join(", ")
    @report(paper.judge.line, "{judge} hasn't given every mark. Missing: {missing}")
  }

  given
}
