// Sorts the file's lines into a draft, which has what they say but isn't yet checked.
part of contest_file

// What follows a keyword's colon.
data Value { line: Size, text: Text }

data Vote { line: Size, mark: Mark, entry: Text }

// A ballot as it was written, before it's checked.
data Paper { judge: Value, slots: List<Value> = [], own: List<Value> = [], votes: List<Vote> = [] }

// The file's lines, sorted by kind.
data Draft {
  titles: List<Value> = [],
  points: List<Value> = [],
  ties: List<Value> = [],
  entries: List<Value> = [],
  papers: List<Paper> = [],
}

fn read_lines(lines: [Line]) -> (Draft, Checker) {
  claim if result.1.problems.is_empty() { is_draft_of(result.0, lines) }

  var draft = Draft {}, checker = Checker {}
  for line in lines { checker.read_line(edit draft, line) }

  (draft, checker)
}

fn Checker.read_line(edit self, edit draft: Draft, line: Line) {
  claim @problems.size >= old @problems.size
  claim if @problems.size == old @problems.size { has_gained(draft, old draft, line.text) }

  if line.text.char_list().any(c => Int(c) < 0x20 or 0x7f <= Int(c) <= 0x9f) {
    return @report(line.number, "the line has a control character")
  }

  match line.kind {
    :blank => {}
    :vote => @add_vote(edit draft, line.number, line.text)
    :keyword(keyword) => @add_value(edit draft, line.number, line.text, keyword)
    :unknown => @add_value(edit draft, line.number, line.text, none)
  }
}

fn Checker.add_vote(edit self, edit draft: Draft, line: Size, text: Str) {
  proved require text.size > 0 and text[0].is_digit()
  claim @problems.size >= old @problems.size
  claim if @problems.size == old @problems.size { has_gained(draft, old draft, text) }

  edit paper = draft.papers.last() else return @report(line, "a vote needs a `judge:` above it")
  (number, some(entry)) = text.cut(' ') else return @report(line, "the vote names no entry")
  mark = @read_mark(line, number) else return
  paper.votes.push(Vote { line, mark, entry })
}

fn Checker.add_value(edit self, edit draft: Draft, line: Size, text: Str, keyword: Keyword?) {
  proved require every it: Keyword { (value_of(it.name, text).size > 0) == (keyword == it) }
  claim @problems.size >= old @problems.size
  claim if @problems.size == old @problems.size { has_gained(draft, old draft, text) }

  (key, some(rest)) =
    text.cut(':') else return @report(line, "expected a line such as `entry: NAME` or `12 NAME`")
  value = Value { line, text: rest.trim() }
  if value.text.is_empty() { return @report(line, "there's nothing after `{key}:`") }
  known = keyword else {
    keywords = listed(Keyword.all.map(it => Text(it.name)))
    return @report(line, "`{key}:` isn't one of {keywords}")
  }

  // The claim goes by the line's text, and the code by its keyword.
  prove not text[0].is_digit()
  prove every it: Keyword {
    value_of(it.name, text) == if it == known { [value.text.bytes] } else { [] }
  }

  match known {
    :title => draft.titles.push(value)
    :points => draft.points.push(value)
    :ties => draft.ties.push(value)
    :entry => draft.entries.push(value)
    :judge => draft.papers.push(Paper { judge: value })
    :slot => {
      edit paper = draft.papers.last() else return @report(line, "a slot needs a `judge:` above it")
      paper.slots.push(value)
    }
    :own => {
      edit paper = draft.papers.last() else return @report(line, "`own:` needs a `judge:` above it")
      paper.own.push(value)
    }
  }
}

// An `own:` or `slot:` line belongs to the judge above it. But with a blank line before it and the
// next judge right after, it looks like theirs.
fn Checker.refuse_set_apart(edit self, lines: [Line], papers: [Paper]) {
  claim @problems.size >= old @problems.size

  for at, line in lines {
    if line.kind is not :keyword(:judge) { continue }
    gap = lines[..at].find_last_where(it => not it.is_about_a_judge()) else continue
    if lines[gap].kind is not :blank { continue }
    for stray in lines[gap + 1..at] {
      above = papers.last_where(paper => paper.judge.line < stray.number) else continue
      advice = "put it below the `judge:` line that it's for"
      @report(stray.number, "this is set apart from {above.judge.text}'s ballot: {advice}")
    }
  }
}
