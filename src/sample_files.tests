// Contest files that are written by hand. src/samples.tests has the generated contests.

const usual_ties = "countback, performed first"

// Names for up to six entries.
pub fn trees(count: Size) -> List<Str> {
  names: List<Str> = ["Ash", "Birch", "Cedar", "Damson", "Elm", "Fir"]
  copy names[..count]
}

// It has three lines of settings, and then a line for each entry.
pub fn harvest_header(points: Str, entries: [Str], ties: Str = usual_ties) -> Text {
  "title: Harvest Songs\npoints: {points}\nties: {ties}\n"
    + entries.map(name => "entry: {name}\n").join("")
}

// A whole file. In a ballot, "; " stands for the end of a line, as in "judge: North; 1 Ash".
pub fn harvest(points: Str, entries: [Str], ballots: [Str], ties: Str = usual_ties) -> Text {
  harvest_header(points, entries, ties) + ballots.join("\n").replace("; ", "\n")
}
