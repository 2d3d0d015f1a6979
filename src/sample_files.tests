// Contest files that are written by hand. src/samples.tests has the generated contests.
import ./contest_file { parse }

const usual_ties = "countback, performed first"

// Names for up to six entries.
pub fn trees(count: Size) -> List<Str> {
  names: List<Str> = ["Ash", "Birch", "Cedar", "Damson", "Elm", "Fir"]
  copy names[..count]
}

// It has three lines of settings, and then a line for each entry.
pub fn harvest_header(points: Str, entries: [Str], ties: Str = usual_ties) -> Text {
  "title: Harvest Songs\npoints: {points}\nties: {ties}\n"
    + entries.map(name => "entry: {name}\n").join("")
}

// A whole file. In a ballot, "; " stands for the end of a line, as in "judge: North; 1 Ash".
pub fn harvest(points: Str, entries: [Str], ballots: [Str], ties: Str = usual_ties) -> Text {
  harvest_header(points, entries, ties) + ballots.join("\n").replace("; ", "\n")
}

pub const valid = """
  title: Fete
  points: 3 1
  ties: countback, performed first
  entry: Ash
  entry: Birch
  entry: Cedar
  judge: Ann
  3 Ash
  1 Birch
  judge: Bob
  slot: first
  1 Ash
  3 Cedar
  """

// Returns a line for each problem that's reported, or "" if the file is accepted.
pub fn problems_in(source: Str) -> Text {
  _ = parse(source) catch e {
    return e.problems.map(problem => "{problem.line else 0}: {problem.message}").join("\n")
  }

  ""
}

// Returns what's reported once `from` has been changed to `to` in the valid file.
pub fn problems_with(from: Str, to: Str) -> Text { problems_in(valid.replace(from, to)) }
