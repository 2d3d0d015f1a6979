import server/scenarios
import ./command { expect_refusal }
import ./retyping { respelled }
import ./sample_files { harvest, harvest_header, problems_in, problems_with, trees, valid }
import ./samples { Sample }

test "a valid file is read as it was written" {
  expect parse(valid) == Contest {
    title: "Fete",
    entries: ["Ash", "Birch", "Cedar"],
    scale: [1, 3],
    passed_over: 1,
    tie_rule: [:countback, :performed_first],
    ballots: [
      Ballot { judge: "Ann", fixed_slot: none, marks: [3, 1, 0] },
      Ballot { judge: "Bob", fixed_slot: 0, marks: [1, 0, 3] },
    ],
  }
}

test "a scale may repeat a mark" {
  approval = parse(valid.replace("3 ", "1 "))
  expect approval.scale == [1] and approval.ballots[1].marks == [1, 0, 1]
}

test "a spoiled ballot is rejected" {
  expect problems_with("1 Birch", "1 Beech") == `9: Ann votes for "Beech", which isn't an entry`
  expect problems_with("1 Birch", "1 ash") == `9: Ann votes for "ash" again`
  expect problems_with("1 Birch", "") == "7: Ann hasn't given every mark. Missing: 1"
  expect problems_with("1 Birch", "1 Birch\n1 Cedar") == "10: Ann gives the mark 1 too often"
  expect problems_with("1 Birch", "1 Birch\n2 Cedar")
    == "10: Ann gives the mark 2, which isn't on the `points:` line"
  expect problems_with("1 Birch", "1") == "9: the vote names no entry"
  expect problems_with("judge: Bob", "judge: ANN") == `10: the judge "ANN" is already on line 7`

  number = each("0", "1.5", "4294967296", "99999999999999999999999")
  expect problems_with("1 Birch", "{number} Birch")
    == "9: \"{number}\" isn't a whole number of points from 1 to 4294967295"
}

test "every spoiled ballot is reported at once" {
  expect problems_with(" Ash\n1 Birch\njudge: Bob\nslot: first\n1 Ash", " Elm\n1 Birch\njudge: Bob")
    == """
      8: Ann votes for "Elm", which isn't an entry
      10: Bob hasn't given every mark. Missing: 1
      """
}

test "`own:` lines go anywhere in a ballot, and judges may share an entry" {
  source = valid
    .replace("entry: Cedar", "entry: Cedar\nentry: Old Elm")
    .replace("3 Ash", "Own:  old   ELM\n3 Ash\nown: cedar")
  expect parse(source + "\nown: Old Elm").ballots.map(ballot => ballot.own) == [[2, 3], [3]]
}

test "a vote for one's own entry spoils the ballot, above or below the `own:` line" {
  expect problems_with("3 Ash", "own: Ash\n3 Ash")
    == `9: Ann votes for "Ash", which is their own entry`
  expect problems_with("1 Birch", "1 Birch\nown: ASH")
    == `8: Ann votes for "Ash", which is their own entry`
}

test "an `own:` line needs a judge, and an entry that they haven't already named" {
  expect problems_with("entry: Cedar", "own: Ash") == "6: `own:` needs a `judge:` above it"
  expect problems_with("3 Ash", "own:\n3 Ash") == "8: there's nothing after `own:`"
  expect problems_with("3 Ash", "own: Cedar\nown: Rowan\nown: cedar\nown: Birch\n3 Elm") == """
    9: Ann calls "Rowan" their own, but it isn't an entry
    10: Ann calls "cedar" their own again
    12: Ann votes for "Elm", which isn't an entry
    13: Ann votes for "Birch", which is their own entry
    """
}

test "nothing is made if a judge votes for their own entry" with scenarios {
  ballots = ["judge: North; 1 Ash; 3 Birch", "judge: East; 3 Ash; 1 Cedar; own: Cedar"]
  expect_refusal(
    harvest("3 1", trees(4), ballots),
    `line 13: East votes for "Cedar", which is their own entry`,
  )
}

test "nothing is made if an `own:` line names no entry, or repeats one" with scenarios {
  expect_refusal(
    harvest("3 1", trees(4), ["judge: North; own: Rowan; 1 Ash; 3 Birch"]),
    `line 9: North calls "Rowan" their own, but it isn't an entry`,
  )
  expect_refusal(
    harvest("3 1", trees(4), ["judge: North; own: Damson; own: Damson; 1 Ash; 3 Birch"]),
    `line 10: North calls "Damson" their own again`,
  )
}

test "a judge who has to rank every entry can't have one of their own" with scenarios {
  source = harvest("4 3 2 1", trees(4), ["judge: North; own: Damson; 4 Ash; 3 Birch; 2 Cedar"])
  expect_refusal(source, "line 8: North hasn't given every mark. Missing: 1")
  expect_refusal(
    source + "\n1 Damson",
    `line 13: North votes for "Damson", which is their own entry`,
  )
}

test "a file is rejected if any vote is for the judge's own entry" (sample: Sample, pick: u8) {
  contest = sample.contest()
  var lines = samples.file_lines(contest)
  votes = List.filled_by(lines.size, at => at).filter(at => lines[at][0].is_digit())
  at = votes[Int(pick) % votes.size]
  judge = contest.ballots[lines[..at].count(line => line.starts_with("judge:")) - 1].judge
  name = Text(lines[at].cut(' ').1 else panic("a vote names an entry"))
  (own_at, vote_line) = each((at, at + 2), (at + 1, at + 1))
  lines.insert(own_at, "own: {respelled(name, sample.seed)}")
  expect problems_in(lines.join("\n"))
    == "{vote_line}: {judge} votes for \"{name}\", which is their own entry"
}

test "a slot has to exist and be free" {
  expect parse(valid.replace("slot: first", each("slot: last", "slot: 2"))).ballots[1].fixed_slot
    == 1
  expect problems_with("slot: first", each("slot: 0", "slot: 3", "slot: soon"))
    == "11: a slot is first, last or a number from 1 to 2"
  expect problems_with("3 Ash", "slot: 1\n3 Ash") == "12: slot 1 is already fixed for Ann"
  expect problems_with("slot: first", "slot: 1\nslot: 2") == "12: there's already a `slot:` line"
}

test "the tie rule has to be stated, and has to end" {
  rule = "countback, performed first"
  expect problems_with("ties: {rule}", "") == "0: there's no `ties:` line"
  expect problems_with(rule, "coin").starts_with(`3: "coin" isn't a way to break ties.`)
  expect problems_with(
    rule,
    each("countback", "shared place, countback", "shared place, shared place"),
  ).starts_with("3: the tie rule needs exactly one of these, at its end")
}

test "mistakes outside the ballots are rejected" {
  expect problems_with("3 1", "4 3 2 1") == "2: there are more marks than entries"
  expect problems_with("3 1", ",") == "2: there are no marks"
  expect problems_with("entry: Cedar", "entry: ash") == `6: the entry "ash" is already on line 4`
  expect problems_with("entry: Cedar", "entry:") == "6: there's nothing after `entry:`"
  expect problems_with("entry: Cedar", "3 Cedar") == "6: a vote needs a `judge:` above it"
  expect problems_with("entry: Cedar", "slot: 1") == "6: a slot needs a `judge:` above it"
  expect problems_with("entry: Cedar", "Cedar").starts_with("6: expected a line such as")
  expect problems_with("entry: Cedar", "song: Cedar")
    == "6: `song:` isn't one of title, points, ties, entry, judge, slot and own"
  expect problems_with("entry: Cedar", "entry: \u{1b}[2J") == "6: the line has a control character"
  expect problems_in("").lines().size == 5
}

test "a damaged file is rejected, or still has whole ballots" (position: u16, new_byte: u8?) {
  var input = copy valid.bytes
  index = Int(position) % input.size
  if new_byte is some(byte) { input[index] = byte } else { input.truncate(index) }
  contest = parse(input.utf8_lossy()) catch _ { return }
  for ballot in contest.ballots {
    expect ballot.marks.filter(mark => mark > 0).sorted() == [1, 3]
  }
}

test "any sound contest is accepted, and read as it was written" (sample: Sample) {
  contest = sample.contest()
  expect parse(samples.file_text(contest)) == contest
}

test "a file is rejected if any line of a ballot is lost or repeated" (sample: Sample, pick: u8) {
  var lines = samples.file_lines(sample.contest())
  line_numbers = List.filled_by(lines.size, at => at)
  in_ballots = line_numbers.filter(at => lines[at][0].is_digit() or lines[at].starts_with("judge:"))
  at = in_ballots[Int(pick) % in_ballots.size]
  if each(true, false) { lines.remove(at) } else { lines.insert(at, lines[at]) }
  expect parse(lines.join("\n")) fails Rejected { .. }
}

// Each kind of line has a letter, so that a layout can be spelled as a word.
table Kind | letter: Str | written: Str {
  blank    | "_"         | " \u{200b}"
  comment  | "#"         | "# judge: Nobody"
  own      | "o"         | "OWN : Ash"
  slot     | "o"         | "\u{feff}slot: last"
  vote     | "x"         | "1 own: Ash"
  entry    | "x"         | "entry: Elm"
  judge    | "J"         | "Judge: Cy"
}

// Returns what should be said of the `own:` and `slot:` lines that are set apart, if `layout`
// follows the valid file.
fn model_set_apart(layout: [Kind]) -> List<Text> {
  word = layout.map(kind => kind.letter).join("")
  var said = List<Text>()
  for at, kind in layout {
    (above, below) = (word[..at], word[at..])
    is_apart = above.replace("o", "").replace("#", "").ends_with("_")
      and below.replace("o", "").replace("#", "").starts_with("J")
    if kind.letter == "o" and is_apart {
      judge = if above.has('J') { "Cy" } else { "Bob" }
      said.push(
        "{14 + at}: this is set apart from {judge}'s ballot: put it below the `judge:` line that it's for"
      )
    }
  }

  said
}

fn expect_set_apart(layout: [Kind]) {
  source = "{valid}\n" + layout.map(kind => kind.written).join("\n")
  expect problems_in(source).lines().filter(it => it.contains("set apart")).join("\n")
    == model_set_apart(layout).join("\n")
}

test "in every short layout, just the lines that are set apart are refused as that" {
  expect_set_apart([each(Kind.all), each(Kind.all), each(Kind.all), each(Kind.all)])
}

test "lines that are set apart are refused between any two judges" (
  gaps: List<(Kind, Kind, Kind)>,
) {
  var layout = List<Kind>()
  for (a, b, c) in gaps { layout.extend([:blank, a, b, c, :judge]) }
  expect_set_apart(layout)
}

test "above the first judge, a line that's set apart just needs a judge" {
  expect problems_with("judge: Ann", "\nown: Cedar\nslot: last\njudge: Ann") == """
    8: `own:` needs a `judge:` above it
    9: a slot needs a `judge:` above it
    """
}

test "an `own:` or `slot:` line just above its judge doesn't go to the judge before"
    with scenarios {
  stray = each("own: Birch", "slot: last")
  source = harvest_header("1", trees(2), ties: "performed first") + """

    judge: North
    1 Ash

    {stray}
    judge: South
    1 Birch

    judge: East
    1 Birch
    """
  expect_refusal(
    source,
    "line 10: this is set apart from North's ballot: put it below the `judge:` line that it's for",
  )
}
