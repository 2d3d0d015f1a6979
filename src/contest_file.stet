// Reads a contest file, and checks its ballots. README.md describes the format.
part contest_file_draft, contest_file_settings, contest_file_ballots, contest_file_terms

import ./contest { Ballot, Contest, Mark, TieBreak, listed }
import ./contest_line { Keyword, Line, tidy_lines }
import ./name_matching { name_key }

// The line is none if the problem is that something is missing from the file.
pub data Problem { line: Size?, message: Text }

// Holds all that's wrong, so that the host can mend it in one go.
pub data Rejected { problems: List<Problem> }

// Collects the problems, as each step of `parse` finds them.
type Checker { problems: List<Problem> = [] }

pub fn parse(source: Str) -> Contest {
  spec written = read_lines(tidy_lines(source)).0

  // No entry, judge, slot, own entry or vote in the file was lost, so each judge has a ballot.
  claim if succeeds { is_draft_of(written, tidy_lines(source)) }
  claim if succeeds { result.entries == written.entries.map(entry => entry.text) }
  claim if succeeds {
    result.ballots.map(it => it.judge) == written.papers.map(it => it.judge.text)
  }

  // No judge has two ballots under names that match.
  claim if succeeds { result.ballots.all_distinct(it => name_key(it.judge)) }

  // Each ballot gives just the marks on the `points:` line, and just as its judge wrote them.
  claim if succeeds {
    written.points.size == 1
      and every ballot in result.ballots { gives_just(ballot.marks, marks_on(written.points[0])) }
  }

  claim if succeeds {
    result.ballots.size == written.papers.size and every judge, ballot in result.ballots {
      has_just_votes(ballot.marks, written.papers[judge].votes, written.entries)
    }
  }

  // A judge's slot is fixed just if they asked for one, and it's the one that they asked for.
  claim if succeeds {
    every judge, ballot in result.ballots {
      ballot.fixed_slot == slot_on(written.papers[judge], written.papers.size)
    }
  }

  // A judge's own entries are just those that their `own:` lines name, and they get no points.
  claim if succeeds {
    every judge, ballot in result.ballots {
      has_just_own(ballot.own, written.papers[judge].own, written.entries)
        and every entry in ballot.own { ballot.marks.get(entry) == 0 }
    }
  }

  // A file with a vote for the judge's own entry is refused, and not just stripped of that vote.
  claim if succeeds {
    every paper in written.papers { spares_own(paper) }
  }

  lines = tidy_lines(source)
  (draft, so_far) = read_lines(lines)
  var checker = copy so_far
  checker.refuse_set_apart(lines, draft.papers)
  settings = checker.read_settings(draft)

  // Ballots are checked against the points and the entries, so a mistake in those would be
  // reported again for every judge.
  checker.stop_if_any_problem()
  ballots = checker.read_ballots(draft, settings)
  checker.stop_if_any_problem()

  var scale = settings.marks.sorted()
  scale.dedup()
  Contest {
    title: settings.title else panic("a missing title was reported"),
    entries: draft.entries.map(entry => entry.text),
    scale,
    passed_over: draft.entries.size - settings.marks.size,
    tie_rule: settings.tie_rule,
    ballots,
  }
}

fn Checker.report(edit self, line: Size?, take message: Text) {
  @problems.push(Problem { line, message })
}

fn Checker.stop_if_any_problem(self) {
  if @problems.is_empty() { return }
  fail Rejected { problems: @problems.sorted_by(problem => problem.line else 0) }
}

// Returns the value of a line that there has to be exactly one of.
fn Checker.only(edit self, key: Str, values: [Value]) -> Value? {
  if values.is_empty() { @report(none, "there's no `{key}:` line") }
  if values.get(1) is some(second) { @report(second.line, "there's already a `{key}:` line") }
  values.first()
}

fn Checker.read_mark(edit self, line: Size, word: Str) -> Mark? {
  if word.to_u64() is some(number) and Mark.of(number) is some(mark) and mark > 0 { return mark }
  @report(line, "\"{word}\" isn't a whole number of points from 1 to {Mark.max_value()}")
  none
}
