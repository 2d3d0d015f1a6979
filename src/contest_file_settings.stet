// Checks all of a draft but its ballots.
part of contest_file

// What the file says apart from its ballots.
data Settings {
  title: Text?,
  marks: List<Mark>,  // The marks that every judge has to give, with any repeats.
  tie_rule: List<TieBreak>,
  entry_ids: Map<Text, Size>,  // Each entry's position, by its name's key.
}

// It also checks that there are enough entries and judges, and that their names are distinct.
fn Checker.read_settings(edit self, draft: Draft) -> Settings {
  claim @problems.size >= old @problems.size
  claim if @problems.size == old @problems.size {
    are_settings_of(result, draft) and draft.papers.all_distinct(it => name_key(it.judge.text))
  }

  title = @only("title", draft.titles)
  marks = @read_marks(@only("points", draft.points))
  tie_rule = @read_tie_rule(@only("ties", draft.ties))
  entry_ids = @index_names("entry", draft.entries)
  _ = @index_names("judge", draft.papers.map(paper => paper.judge))
  if draft.entries.size < 2 { @report(none, "a contest needs at least two `entry:` lines") }
  if draft.papers.is_empty() { @report(none, "there's no `judge:` line") }
  if marks.size > draft.entries.size {
    @report(draft.points[0].line, "there are more marks than entries")
  }

  Settings { title: title?.text, marks, tie_rule, entry_ids }
}

fn Checker.read_marks(edit self, points: Value?) -> List<Mark> {
  claim @problems.size >= old @problems.size
  claim every mark in result { mark > 0 }
  claim if @problems.size == old @problems.size and points is some(value) {
    result == marks_on(value)
  }

  value = points else return []
  words = value.text.replace(",", " ")
  if words.is_blank() { @report(value.line, "there are no marks") }
  words.words().filter_map(word => @read_mark(value.line, word))
}

fn Checker.read_tie_rule(edit self, ties: Value?) -> List<TieBreak> {
  value = ties else return []
  var rule = List<TieBreak>()
  for words in value.text.split(',') {
    step = TieBreak.all.first_where(known => known.words.equals_no_case_ascii(words.trim())) else {
      known = TieBreak.all.map(step => step.words).join(", ")
      @report(value.line, "\"{words.trim()}\" isn't a way to break ties. They are: {known}")
      return []
    }

    rule.push(step)
  }

  if rule.find_where(step => step.is_final) != rule.size - 1 {
    endings = TieBreak.all.filter(step => step.is_final).map(step => step.words).join(", ")
    @report(value.line, "the tie rule needs exactly one of these, at its end: {endings}")
  }

  rule
}

// Returns each name's position, by its key.
fn Checker.index_names(edit self, kind: Str, names: [Value]) -> Map<Text, Size> {
  claim @problems.size >= old @problems.size
  claim if @problems.size == old @problems.size { result.size == names.size }
  claim if @problems.size == old @problems.size { names.all_distinct(it => name_key(it.text)) }
  claim every key, at in result { at < names.size and name_key(names[at].text) == key }

  var positions = Map<Text, Size>()
  for position, name in names {
    // Until a repeat is reported, each name so far has added a key of its own.
    invariant if @problems.size == old @problems.size {
      positions.size == position
        and every at in 0..position { positions.get(name_key(names[at].text)) == at }
    }

    key = name_key(name.text)
    if positions.get(key) is some(first) {
      @report(name.line, "the {kind} \"{name.text}\" is already on line {names[first].line}")
    } else {
      positions[key] = position
    }
  }

  positions
}
