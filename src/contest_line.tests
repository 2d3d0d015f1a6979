// How a file is split into lines, and how each is cleaned up.
import random
import unicode
import ./contest_file { parse }
import ./retyping { with_invisibles }
import ./sample_files { problems_in, problems_with, valid }
import ./samples { Sample }

test "case, spacing, comments and Windows line endings don't matter" {
  loose = valid.replace("3 Ash", "\n  # Late\n  3\t ASH ").replace("judge:", "Judge :")
  expect parse("\u{feff}" + loose.replace("3 1", "1, 3").replace("\n", "\r\n")) == parse(valid)
}

test "a ballot that was pasted in with other line endings isn't lost in the comment above it" {
  (start, some(rest)) = valid.cut_text("judge: Bob") else panic("Bob is a judge")
  pasted = "# Sent by mail\njudge: Bob{rest}".replace("\n", each("\r", "\u{2028}"))
  expect parse(start + pasted) == parse(valid)
}

// All that Unicode says must end a line.
const line_endings: List<Text> = [
  "\n",
  "\r\n",
  "\r",
  "\u{b}",
  "\u{c}",
  "\u{85}",
  "\u{2028}",
  "\u{2029}",
]

test "every line is read and counted, whatever ends it and whatever is beside it" (sample: Sample) {
  contest = sample.contest()
  asides: List<Text> = [" ", "#", "# judge: Nobody", "\t# 1 Entry 0"]
  var rng = random.new(sample.seed), lines = List<Text>()
  for line in samples.file_lines(contest) {
    while rng.below(2) == 0 { lines.push(asides[rng.below(asides.size)]) }
    lines.push(line)
  }

  source = lines.map(line => line + line_endings[rng.below(line_endings.size)]).join("")
  expect parse(source) == contest
  expect problems_in(source + "Oops").starts_with("{lines.size + 1}: expected a line")
}

// What comes of reading some lines, as it would look on a screen.
fn outcome(lines: [Text]) -> Text {
  source = lines.join("\n")
  var said = problems_in(source)
  if said.is_empty() { said = samples.file_text(parse(source)) }
  said.char_list()
    .filter(c => c != ' ' and not unicode.is_default_ignorable(c))
    .map(c => "{c}")
    .join("")
}

test "any file, sound or not, is read as it looks" (sample: Sample, pick: u8) {
  var rng = random.new(sample.seed), lines = samples.file_lines(sample.contest())
  more: Text =
    each("", "# own: Entry 0", "slot: last", "Oops", "song : Ash", "judge:", "12", "12 Elm")
  lines.insert(Int(pick) % (lines.size + 1), more)
  expect outcome(lines.map(line => with_invisibles(line, edit rng))) == outcome(lines)
}

test "a title or a name keeps its invisible characters" {
  name = each("\u{200f}Oak", "\u{200e} Oak \u{200e}", "👩\u{200d}🎤: Oak\u{200c}en")
  contest = parse(valid.replace("Fete", name).replace("Ash", name).replace("Ann", name))
  expect contest.title == name and contest.entries[0] == name and contest.ballots[0].judge == name
  expect problems_with("1 Birch", "1 {name}s")
    == "9: Ann votes for \"{name}s\", which isn't an entry"
}
