// Reads a contest file, and checks its ballots. README.md describes the format.
import unicode
import ./contest { Ballot, Contest, Mark, TieBreak }

// The line is none if the problem is that something is missing from the file.
pub data Problem { line: Size?, message: Text }

// Holds all that's wrong, so that the host can mend it in one go.
pub data Rejected { problems: List<Problem> }

data Field { line: Size, text: Text }
data Vote { line: Size, mark: Mark, entry: Text }

// A ballot as it was written, before it's checked.
data Paper { judge: Field, slots: List<Field> = [], votes: List<Vote> = [] }

// The file's lines, sorted by kind.
data Draft {
  titles: List<Field> = [],
  points: List<Field> = [],
  ties: List<Field> = [],
  entries: List<Field> = [],
  papers: List<Paper> = [],
}

type Checker { problems: List<Problem> = [] }

pub fn parse(source: Str) -> Contest {
  var checker = Checker {}
  draft = checker.read_lines(source)
  title = checker.only("title", draft.titles)
  marks = checker.read_marks(checker.only("points", draft.points))
  tie_rule = checker.read_tie_rule(checker.only("ties", draft.ties))
  entry_ids = checker.index_names("entry", draft.entries)
  _ = checker.index_names("judge", draft.papers.map(paper => paper.judge))
  if draft.entries.size < 2 {
    checker.report(none, "a contest needs at least two `entry:` lines")
  }

  if draft.papers.is_empty() { checker.report(none, "there's no `judge:` line") }
  if marks.size > draft.entries.size {
    checker.report(draft.points[0].line, "there are more marks than entries")
  }

  // Ballots are checked against the points and the entries, so a mistake in those would be
  // reported again for every judge.
  checker.stop_if_any_problem()

  var ballots = List<Ballot>()
  for paper in draft.papers {
    ballot = Ballot {
      judge: paper.judge.text,
      fixed_slot: checker.read_slot(paper, draft.papers.size, ballots),
      marks: checker.read_votes(paper, marks, entry_ids),
    }

    ballots.push(ballot)
  }

  checker.stop_if_any_problem()

  var scale = marks.sorted()
  scale.dedup()
  Contest {
    title: title?.text else panic("a missing title was reported"),
    entries: draft.entries.map(entry => entry.text),
    scale,
    tie_rule,
    ballots,
  }
}

fn Checker.report(edit self, line: Size?, take message: Text) {
  @problems.push(Problem { line, message })
}

fn Checker.stop_if_any_problem(self) {
  if @problems.is_empty() { return }
  fail Rejected { problems: @problems.sorted_by(problem => problem.line else 0) }
}

fn Checker.read_lines(edit self, source: Str) -> Draft {
  var draft = Draft {}
  for index, written in source.trim_prefix("\u{feff}").lines() {
    text = unicode.words(written).join(" ")
    if text.is_empty() or text.starts_with("#") { continue }
    @read_line(edit draft, index + 1, text)
  }

  draft
}

fn Checker.read_line(edit self, edit draft: Draft, line: Size, text: Str) {
  if text.char_list().any(c => Int(c) < 0x20 or 0x7f <= Int(c) <= 0x9f) {
    return @report(line, "the line has a control character")
  }

  if text[0].is_digit() {
    edit paper = draft.papers.last() else return @report(line, "a vote needs a `judge:` above it")
    (number, some(entry)) = text.cut(' ') else return @report(line, "the vote names no entry")
    mark = @read_mark(line, number) else return
    return paper.votes.push(Vote { line, mark, entry })
  }

  (key, some(value)) =
    text.cut(':') else return @report(line, "expected a line such as `entry: NAME` or `12 NAME`")
  field = Field { line, text: value.trim() }
  if field.text.is_empty() { return @report(line, "there's nothing after `{key}:`") }
  match key.trim().lower_ascii() {
    "title" => draft.titles.push(field)
    "points" => draft.points.push(field)
    "ties" => draft.ties.push(field)
    "entry" => draft.entries.push(field)
    "judge" => draft.papers.push(Paper { judge: field })
    "slot" => {
      edit paper = draft.papers.last() else return @report(line, "a slot needs a `judge:` above it")
      paper.slots.push(field)
    }
    else => @report(line, "`{key}:` isn't one of title, points, ties, entry, judge and slot")
  }
}

// Returns the line that a file has to have exactly one of.
fn Checker.only(edit self, key: Str, fields: [Field]) -> Field? {
  if fields.is_empty() { @report(none, "there's no `{key}:` line") }
  if fields.get(1) is some(second) { @report(second.line, "there's already a `{key}:` line") }
  fields.first()
}

fn Checker.read_mark(edit self, line: Size, word: Str) -> Mark? {
  if word.to_u64() is some(number) and Mark.of(number) is some(mark) and mark > 0 { return mark }
  @report(line, "\"{word}\" isn't a whole number of points from 1 to {Mark.max_value()}")
  none
}

// Returns the marks that every judge has to give, with any repeats.
fn Checker.read_marks(edit self, points: Field?) -> List<Mark> {
  field = points else return []
  words = field.text.replace(",", " ")
  if words.is_blank() { @report(field.line, "there are no marks") }
  words.words().filter_map(word => @read_mark(field.line, word))
}

fn Checker.read_tie_rule(edit self, ties: Field?) -> List<TieBreak> {
  field = ties else return []
  var rule = List<TieBreak>()
  for words in field.text.split(',') {
    step = TieBreak.all.first_where(known => known.words.equals_no_case_ascii(words.trim())) else {
      known = TieBreak.all.map(step => step.words).join(", ")
      @report(field.line, "\"{words.trim()}\" isn't a way to break ties. They are: {known}")
      return []
    }

    rule.push(step)
  }

  if rule.find_where(step => step.is_final) != rule.size - 1 {
    endings = TieBreak.all.filter(step => step.is_final).map(step => step.words).join(", ")
    @report(field.line, "the tie rule needs exactly one of these, at its end: {endings}")
  }

  rule
}

// Returns each name's position, by its key.
fn Checker.index_names(edit self, kind: Str, names: [Field]) -> Map<Text, Size> {
  var positions = Map<Text, Size>()
  for position, name in names {
    first = positions.get_or_insert(unicode.name_key(name.text), position)
    if first != position {
      @report(name.line, "the {kind} \"{name.text}\" is already on line {names[first].line}")
    }
  }

  positions
}

fn Checker.read_slot(edit self, paper: Paper, judge_count: Size, earlier: [Ballot]) -> Size? {
  if paper.slots.is_empty() { return none }
  field = try @only("slot", paper.slots)
  number = match field.text.lower_ascii() {
    "first" => some(1)
    "last" => some(judge_count)
    else => field.text.to_int()
  }

  if number is some(place) and 1 <= place <= judge_count {
    if earlier.first_where(ballot => ballot.fixed_slot == place - 1) is some(holder) {
      @report(field.line, "slot {place} is already fixed for {holder.judge}")
    }

    return place - 1
  }

  @report(field.line, "a slot is first, last or a number from 1 to {judge_count}")
  none
}

// Returns the mark for each entry. A ballot has to give every one of `marks`, to different entries.
fn Checker.read_votes(
  edit self,
  paper: Paper,
  marks: [Mark],
  entry_ids: Map<Text, Size>,
) -> List<Mark> {
  judge = paper.judge.text
  var given = List.filled(entry_ids.size, Mark(0)), unused = copy marks
  for vote in paper.votes {
    if unused.find(vote.mark) is some(at) {
      _ = unused.remove(at)
    } else if marks.has(vote.mark) {
      @report(vote.line, "{judge} gives the mark {vote.mark} too often")
    } else {
      @report(vote.line, "{judge} gives the mark {vote.mark}, which isn't on the `points:` line")
    }

    entry = entry_ids.get(unicode.name_key(vote.entry)) else {
      @report(vote.line, "{judge} votes for \"{vote.entry}\", which isn't an entry")
      continue
    }

    if given[entry] != 0 {
      @report(vote.line, "{judge} votes for \"{vote.entry}\" again")
    }

    given[entry] = vote.mark
  }

  if not unused.is_empty() {
    missing = unused.map(mark => "{mark}").join(", ")
    @report(paper.judge.line, "{judge} hasn't given every mark. Missing: {missing}")
  }

  given
}
